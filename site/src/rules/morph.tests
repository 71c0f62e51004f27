import ./crossings { is_twisted }
import ./helpers { path, pin, square, traces }
import ./library { Starter }
import ./matching { magnification }
import ./outline { Outline }

fn morph_of(from: [Outline], to: [Outline], wanted: [Pin] = []) -> Morph {
  (start, end) = (traces(from), traces(to))
  Morph(start, end, pins.fitting(start, end, wanted), [])
}

fn magnified(pairs: [(Int, Int)]) -> List<Point> { path(pairs).map(it => it.times(magnification)) }

test "outlines without partners shrink to their middles, and grow from them" {
  morph = morph_of([square(100, 100, 200)], [square(500, 500, 400, tone: :soft)])
  expect morph.strands.map(it => (it.from else -1, it.to else -1)) == [(0, -1), (-1, 0)]
  expect morph.strands[0].matching.points_at(complete / 4)
    == magnified([(125, 125), (275, 125), (275, 275), (125, 275)])
  expect morph.strands[1].matching.points_at(complete / 4)
    == magnified([(650, 650), (750, 650), (750, 750), (650, 750)])
}

test "two empty icons make an empty morph" { expect morph_of([], []).strands.is_empty() }

type Index = Int where 0 <= it <= 5

test "pinned corners meet" (a: Outline, b: Outline, corners: List<(Index, Index)>) {
  to = Outline { ..b, tone: a.tone }
  wanted = corners.map(((i, j)) => pin((0, i % a.corners.size), (0, j % b.corners.size)))
  morph = morph_of([a], [to], wanted: wanted)
  expect morph.pins.is_empty() == wanted.is_empty()
  matching = morph.strands[0].matching
  (starts, ends) = (matching.points_at(0), matching.points_at(complete))
  for kept in morph.pins {
    start = a.corners[kept.from.corner].point().times(magnification)
    end = to.corners[kept.to.corner].point().times(magnification)
    expect List.filled_by(starts.size, i => (starts[i], ends[i])).has((start, end))
  }
}

test "no ready-made icon twists on the way to another" {
  set_time_limit(120s)
  var twisted = List<Text>()
  for a in Starter.all {
    for b in Starter.all {
      for strand in morph_of(a.icon().outlines, b.icon().outlines).strands {
        if any at in 0..complete + 1 { is_twisted(strand.matching.points_at(at)) } {
          twisted.push("{a.name} to {b.name}")
        }
      }
    }
  }

  expect twisted == []
}

test "the bowl's body becomes the scooter's, though a wheel is as near" {
  morph = morph_of(Starter.bowl.icon().outlines, Starter.scooter.icon().outlines)
  expect morph.strands[1].to == 1
}
