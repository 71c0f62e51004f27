import random
import ./geometry { Point, distance }
import ./helpers { polygon, ring_of, square }
import ./library { Starter }
import ./matching { magnification }
import ./outline { Outline }

// How far each point goes, in board units.
fn journeys(matching: Matching) -> List<F64> {
  (starts, ends) = (matching.points_at(0), matching.points_at(complete))
  List.filled_by(starts.size, i => distance(starts[i], ends[i]) / F64(magnification))
}

fn body(starter: Starter) -> Ring {
  outline = starter.icon().outlines.first_where(it => it.tone == :solid) else panic("no body")
  outline.trace().ring
}

test "nothing moves between two drawings of a shape that began at different corners" (
  starter: Starter,
  shift: u8,
) {
  ring = body(starter)
  at = Int(shift) % ring.points.size
  matching =
    best_matching(ring, Ring { points: ring.points[at..] + ring.points[..at] }, []).matching
  expect matching.links.size == ring.points.size
  expect journeys(matching).all(it => it == 0.0)
}

test "a square that was drawn backward slides across without flipping" {
  backward = polygon([(700, 300), (700, 100), (500, 100), (500, 300)])
  matching = best_matching(square(100, 100, 200).trace().ring, backward.trace().ring, []).matching
  expect journeys(matching) == [400.0, 400.0, 400.0, 400.0]
}

test "a square gains just the one point that it needs to become a house" {
  box = ring_of([(100, 300), (500, 300), (500, 700), (100, 700)])
  house = ring_of([(300, 100), (500, 300), (500, 700), (100, 700), (100, 300)])
  expect journeys(best_matching(box, house, []).matching)
      .map(it => it.round().to_int_clamped())
      .sorted()
    == [0, 0, 0, 0, 200]
}

test "a pin sends its corner a long way, and leaves the far side of the shape alone" {
  box = square(100, 100, 200).trace().ring
  lengths = journeys(best_matching(box, box, [Tie { from: 0, to: 1 }]).matching)
  expect lengths[0] == 200.0
  expect lengths[1..].all(it => it < 20.0)
}

test "any two outlines can be matched, with no more points than both have" (
  a: Outline,
  b: Outline,
) {
  (from, to) = (a.trace().ring, b.trace().ring)
  expect best_matching(from, to, []).matching.links.size <= from.points.size + to.points.size
}

// Any seven points that don't cross make a jagged shape, which is hard to melt cleanly.
fn jagged(edit rng: random.Rng) -> Ring {
  loop {
    ring = polygon(List.filled_by(7, _ => (rng.below(961), rng.below(961)))).trace().ring
    if not is_twisted(ring.points) { return ring }
  }
}

// These are written out again, so that the test doesn't shrink if the search's own list does.
const known_stiffnesses = [0.03, 0.15, 0.6, 2.0, 8.0]

// Only one pair in a few hundred is a close call, so each seed draws several.
test "the search only settles for a twist if every route that it knows has one" (seed: u32) {
  set_time_limit(120s)
  var rng = random.new(seed)
  for pair in 0..8 {
    from = jagged(edit rng)
    to = jagged(edit rng)
    ties: List<Tie> = if pair == 0 { [Tie { from: 0, to: 0 }] } else { [] }
    if best_matching(from, to, ties).twisted.is_empty() { continue }
    routes = known_stiffnesses.flat_map(it => Search(from, to, ties).routes(it))
    expect not routes.any(route => Scan(Matching(from, to, ties, route)).twisted.is_empty())
  }
}

// The average distance that the outline's edge goes, with each stretch counted by its length.
fn mean_travel(starts: [Point], ends: [Point]) -> F64 {
  var total = 0.0, length = 0.0
  for i in 0..starts.size {
    j = (i + 1) % starts.size
    stretch = distance(starts[i], starts[j]) + distance(ends[i], ends[j])
    total += stretch * (distance(starts[i], ends[i]) + distance(starts[j], ends[j])) / 2.0
    length += stretch
  }

  total / length
}

// The plain way to morph: space points evenly round both rings, and try every way to line them up.
fn least_even_travel(from: Ring, to: Ring) -> F64 {
  (starts, ends) = (evenly_round(from), evenly_round(to))
  var least = F64.infinity()
  for shift in 0..ends.size {
    least = min(least, mean_travel(starts, ends[shift..] + ends[..shift]))
  }

  least / F64(grain)
}

fn evenly_round(ring: Ring) -> List<Point> {
  survey = Survey(ring, [])
  List.filled_by(120, i => ring.at(survey.place_at(F64(i) / 120.0)))
}

test "over the ready-made icons, travel is shorter than with evenly spaced points" {
  var searched = 0.0, even = 0.0
  for a in Starter.all {
    for b in Starter.all {
      matching = best_matching(body(a), body(b), []).matching
      searched += mean_travel(matching.points_at(0), matching.points_at(complete))
        / F64(magnification)
      even += least_even_travel(body(a), body(b))
    }
  }

  expect searched < even
}
