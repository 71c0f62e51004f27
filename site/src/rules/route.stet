// Searches for a matching in which points travel a short way and the outline doesn't twist. Nothing
// here has to be trusted, since matching.stet keeps the rules whatever route it's given.
import math
import ./crossings { is_twisted }
import ./matching { Link, Matching, Progress, Tie, are_in_order, complete, place_of }
import ./ring { Ring, grain }
import ./scan { Scan }
import ./survey { Stop, Survey }
import ./warp { Warp, likeness, warp }

// The first gives the best morph for most shapes. The others are tried if that one twists.
const stiffnesses = [0.6, 0.15, 2.0, 0.03, 8.0]

// With no pin to begin at, the search tries beginning in this many parts of the ring.
const start_count = 6

// A candidate is tried at a few stages before it's worth checking at all of them. They're closer
// together near the ends, where points that start in a bunch can tangle.
const first_trials: List<Progress> = List.filled_by(27, i => {
  part = (1.0 - (math.pi * F64(i + 1) / 28.0).cos()) / 2.0
  (part * F64(complete)).round().to_int_clamped(0, complete)
})

// Two points that are less than this part of a lap from lining up are paired, to save adding two.
const near_enough = 0.012

// The first candidate that never twists, or else the one that twists in the fewest trials.
pub fn best_matching(from: Ring, to: Ring, ties: [Tie]) -> Scan {
  proved require are_in_order(ties)
  proved require every tie in ties {
    0 <= tie.from < from.points.size and 0 <= tie.to < to.points.size
  }

  claim result.matching.from == from and result.matching.to == to
  claim every tie in ties {
    result.matching.joins(from.points[tie.from], to.points[tie.to])
  }

  search = Search(from, to, ties)
  var trials = copy first_trials, best_route = List<Link>(), fewest_twists = Int.max_value()
  for stiffness in stiffnesses {
    for route in search.routes(stiffness) {
      candidate = Matching(from, to, ties, route)
      twists = count_twists(candidate, trials, max(fewest_twists, 1))
      if twists < fewest_twists { (best_route, fewest_twists) = (route, twists) }
      if twists > 0 { continue }

      scan = Scan(candidate)
      if scan.twisted.is_empty() { return scan }

      // The other candidates are likely to twist where this one did.
      trials.push(scan.twisted[scan.twisted.size / 2])
    }
  }

  Scan(Matching(from, to, ties, best_route))
}

// Stops counting at `enough`.
fn count_twists(matching: Matching, trials: [Progress], enough: Int) -> Int {
  var twists = 0
  for progress in trials {
    if is_twisted(matching.points_at(progress)) { twists += 1 }
    if twists == enough { break }
  }

  twists
}

// Each of `courses` lists the pairs of stops that one candidate has to pass, by their indexes.
type Search { from: Survey, to: Survey, courses: List<List<(Int, Int)>> }

fn Search.new(from_ring: Ring, to_ring: Ring, ties: [Tie]) -> Search {
  from = Survey(from_ring, ties.map(tie => tie.from))
  to = Survey(to_ring, ties.map(tie => tie.to))
  pins = ties
    .map(tie => place_of(tie, ties[0], from_ring, to_ring))
    .map(pin => (from.stop_index(pin.from), to.stop_index(pin.to)))
  courses: List<List<(Int, Int)>> = if pins.is_empty() {
    likely_starts(from, to).map(start => [start])
  } else {
    [pins.sorted()]
  }

  Search { from, to, courses }
}

// In each part of the first ring, the stop that's most like one on the second, and that one.
fn likely_starts(from: Survey, to: Survey) -> List<(Int, Int)> {
  var best = List<(F64, (Int, Int))?>.filled(start_count, none)
  for i in 0..from.stops_in_lap() {
    part = i * start_count / from.stops_in_lap()
    for j in 0..to.stops_in_lap() {
      (a, b) = (from.stops[i], to.stops[j])
      if a.place % grain != 0 and b.place % grain != 0 { continue }
      gap = (a.x - b.x).hypot(a.y - b.y) - 0.1 * likeness(a, b)
      if not (best[part] is some((least, _)) and least <= gap) { best[part] = (gap, (i, j)) }
    }
  }

  best.filter_map(found => found.map(it => it.1))
}

// One route for each course, with the cheapest first.
fn Search.routes(self, stiffness: F64) -> List<List<Link>> {
  laps =
    @courses.map(course => @warp_lap(course, stiffness)).sorted_by(it => it.cost.ordered_bits())
  laps.map(lap => @without_near_misses(@links_between(lap.anchors)))
}

// Its anchors end with the first one again, a lap later.
fn Search.warp_lap(self, course: [(Int, Int)], stiffness: F64) -> Warp {
  end = (course[0].0 + @from.stops_in_lap(), course[0].1 + @to.stops_in_lap())
  var lap = Warp { anchors: [], cost: 0.0 }
  for index, (i, j) in course {
    (next_i, next_j) = course.get(index + 1) else end
    part = warp(@from.stops[i..next_i + 1], @to.stops[j..next_j + 1], stiffness)
    lap.anchors.extend(part.anchors)
    lap.cost += part.cost
  }

  lap.anchors.push((@from.stops[end.0], @to.stops[end.1]))
  lap
}

// A link for each point of either ring. Between two anchors, points keep their share of the way.
fn Search.links_between(self, anchors: [(Stop, Stop)]) -> List<Link> {
  var links = List<Link>()
  for i in 1..anchors.size {
    ((a, b), (next_a, next_b)) = (anchors[i - 1], anchors[i])
    for (place, part) in points_between(@from, a, next_a) {
      links.push(Link { from: place, to: @to.place_at(b.laps + (next_b.laps - b.laps) * part) })
    }

    for (place, part) in points_between(@to, b, next_b) {
      links.push(Link { from: @from.place_at(a.laps + (next_a.laps - a.laps) * part), to: place })
    }
  }

  links.sorted_by(link => (link.from, link.to))
}

// The places of the ring's own points from one stop up to the next, and how far along each one is.
fn points_between(survey: Survey, start: Stop, end: Stop) -> List<(Int, F64)> {
  var points = List<(Int, F64)>()
  for index in start.place.ceil_div(grain)..end.place.ceil_div(grain) {
    place = index * grain
    points.push((place, (survey.laps_at(place) - start.laps) / (end.laps - start.laps)))
  }

  points
}

// Where a point of each ring just misses the other, the two travel to each other.
fn Search.without_near_misses(self, links: [Link]) -> List<Link> {
  var kept = List<Link>()
  for link in links {
    if kept.last() is some(last) and @joined(last, link) is some(both) {
      kept[kept.size - 1] = both
    } else {
      kept.push(link)
    }
  }

  kept
}

fn Search.joined(self, a: Link, b: Link) -> Link? {
  if a == b { return a }
  gap = max(@from.laps_at(b.from) - @from.laps_at(a.from), @to.laps_at(b.to) - @to.laps_at(a.to))
  if gap > near_enough { return none }
  if a.to % grain != 0 and b.from % grain != 0 { return Link { from: a.from, to: b.to } }
  if a.from % grain != 0 and b.to % grain != 0 { return Link { from: b.from, to: a.to } }
  none
}
