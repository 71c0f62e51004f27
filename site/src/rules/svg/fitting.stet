// Chooses the corners of the outline that stands for a file's loop. A *stop* is the index of the
// point at which one is put. The search isn't trusted, since each edge is checked as it's made.
import ../crossings { is_twisted }
import ../outline { Corner, Outline, max_corners }
import ./contour { Contour, float_error, overshoot }
import ./curve { Vector }
import ./edge { bend_along, even_turn, follows, nearest_unit, reach }
import ./refusal { Refusal }

// How far a loop may go off the board, in board units.
const most_overshoot = 2.0

// How far an edge may stray. The later ones are for an outline that would cross
// itself, as one can where it's thin.
const tolerances = [2.0, 1.2, 0.8]

// A line that's this long, or an arc that turns this far, keeps both of its ends.
const long_line = 40.0
const wide_degrees = 80.0

// Corners that aren't sharp are kept this far apart.
const least_gap = 3.0

// The edges from these corners follow one stretch of the contour after another, right round it.
pub spec fn stands_for(corners: [Corner], contour: Contour) -> Bool {
  any start in 0..contour.points.size {
    any stops: List<Int> { follows_lap(corners, contour.lap_from(start), stops) }
  }
}

spec fn follows_lap(corners: [Corner], lap: [Vector], stops: [Int]) -> Bool {
  stops.size == corners.size + 1
    and stops[0] == 0
    and stops[corners.size] == lap.size - 1
    and every i, corner in corners {
      next = corners.get(i + 1) else corners[0]
      0 <= stops[i] < stops[i + 1] < lap.size
        and follows(corner.point(), next.point(), corner.bend, lap[stops[i]..stops[i + 1] + 1])
    }
}

pub fn outline_for(contour: Contour) -> Outline {
  claim if succeeds { stands_for(result.corners, contour) }

  if overshoot(contour.points) > most_overshoot + float_error { fail Refusal.off_board }
  sharp = contour.sharp_corners()
  if sharp.size > max_corners { fail Refusal.too_many_corners }

  // A smooth loop may begin anywhere, such as halfway along a side.
  start = sharp.first() else (Course(contour, sharp, 0).landmarks()[1] % contour.points.size)
  course = Course(contour, sharp, start)
  landmarks = course.landmarks()
  var crossed: Outline? = none
  for tolerance in tolerances {
    outline = course.outline_through(landmarks, tolerance) else break
    if not is_twisted(outline.trace().ring.points) { return outline }
    if crossed is none { crossed = outline }
  }

  crossed else course.outline_through(course.sharp, reach) else fail Refusal.too_many_corners
}

// A contour from one of its points round to that again. Both lists of stops have its two ends.
data Course { lap: List<Vector>, joints: List<Int>, sharp: List<Int> }

fn Course.new(contour: Contour, sharp: [Int], start: Int) -> Course {
  size = contour.points.size
  Course {
    lap: contour.lap_from(start),
    joints: counted_from(start, contour.joints, size),
    sharp: counted_from(start, sharp, size),
  }
}

fn counted_from(start: Int, stops: [Int], size: Int) -> List<Int> {
  inner = stops.filter(it => it != start).map(it => (it - start).floor_mod(size)).sorted()
  [0].list() + inner + [size]
}

fn Course.stretch(self, from: Int, to: Int) -> [Vector] { @lap[from..to + 1] }

fn Course.joints_between(self, from: Int, to: Int) -> [Int] {
  @joints[@joints.partition_point(it => it < from)..@joints.partition_point(it => it <= to)]
}

// The sharp corners, and the ends of each long line and wide arc, however many curves it's made of.
fn Course.landmarks(self) -> List<Int> {
  var found: List<Int> = [0]
  for i in 1..@sharp.size {
    end = @sharp[i]
    stops =
      fewest(@joints_between(@sharp[i - 1], end), (a, b) => even_turn(@stretch(a, b)) is not none)
    for k in 1..stops.size - 1 {
      stop = stops[k]
      if (@is_landmark(stops[k - 1], stop) or @is_landmark(stop, stops[k + 1]))
          and [found[found.size - 1], end].all(it => @span(it, stop) >= least_gap) {
        found.push(stop)
      }
    }

    found.push(end)
  }

  found
}

fn Course.span(self, from: Int, to: Int) -> F64 { (@lap[to] - @lap[from]).length() }

fn Course.is_landmark(self, from: Int, to: Int) -> Bool {
  degrees = even_turn(@stretch(from, to)) else return false
  if degrees == 0.0 { @span(from, to) >= long_line } else { degrees >= wide_degrees }
}

// This is none if it would take too many corners.
fn Course.outline_through(self, landmarks: [Int], tolerance: F64) -> Outline? {
  claim if result is some(outline) {
    any stops: List<Int> { follows_lap(outline.corners, @lap, stops) }
  }

  if landmarks.size > max_corners + 1 { return none }
  var stops = @divided(landmarks, tolerance)
  while stops.size < 4 { stops = @divided(@halved(stops, tolerance), tolerance) }
  outline_at(@lap, stops, tolerance)
}

fn outline_at(lap: [Vector], stops: [Int], tolerance: F64) -> Outline? {
  require stops.first() == 0 and stops.last() == lap.size - 1
  require nearest_unit(lap[0]) == nearest_unit(lap[lap.size - 1])
  require every i in 1..stops.size { 0 <= stops[i - 1] < stops[i] < lap.size }
  claim if result is some(outline) { follows_lap(outline.corners, lap, stops) }

  if stops.size > max_corners + 1 { return none }
  var corners = List<Corner>()
  for i in 1..stops.size {
    invariant corners.size == i - 1 and every k, corner in corners {
      corner.point() == nearest_unit(lap[stops[k]])
        and follows(
          corner.point(),
          nearest_unit(lap[stops[k + 1]]),
          corner.bend,
          lap[stops[k]..stops[k + 1] + 1],
        )
    }

    at = nearest_unit(lap[stops[i - 1]])
    bend = try bend_along(lap[stops[i - 1]..stops[i] + 1], tolerance)
    corners.push(Corner { x: at.x, y: at.y, bend })
  }

  Outline { corners }
}

// Adds stops until one edge will do between each and the next.
fn Course.divided(self, stops: [Int], tolerance: F64) -> List<Int> {
  var all: List<Int> = [0]
  for i in 1..stops.size {
    all.extend(@stops_between(stops[i - 1], stops[i], tolerance)[1..])
  }

  all
}

// Of the ways that take the fewest edges, this prefers the file's own joints, and then even steps.
fn Course.stops_between(self, from: Int, to: Int, tolerance: F64) -> List<Int> {
  if @is_one_edge(from, to, tolerance) { return [from, to] }
  points = List.filled_by(to - from + 1, k => from + k)
  anywhere = fewest(points, (a, b) => @is_one_edge(a, b, tolerance))
  joints = [from].list() + @joints_between(from + 1, to - 1) + [to]
  at_joints = fewest(joints, (a, b) => @is_one_edge(a, b, tolerance))
  even = List.filled_by(anywhere.size, k => from + (to - from) * k / (anywhere.size - 1))
  for way in [at_joints, even] {
    if way.size <= anywhere.size
        and every k in 1..way.size { @is_one_edge(way[k - 1], way[k], tolerance) } {
      return way
    }
  }

  anywhere
}

fn Course.is_one_edge(self, from: Int, to: Int, tolerance: F64) -> Bool {
  bend_along(@stretch(from, to), tolerance) is not none
}

// An outline needs three corners, so this halves its arcs, or its lines if it has no arcs.
fn Course.halved(self, stops: [Int], tolerance: F64) -> List<Int> {
  edges = List
    .filled_by(stops.size - 1, i => (stops[i], stops[i + 1]))
    .filter(((from, to)) => to - from > 1)
  arcs = edges.filter(((from, to)) => bend_along(@stretch(from, to), tolerance) != 0)
  chosen = if arcs.is_empty() { edges } else { arcs }
  (stops.list() + chosen.map(((from, to)) => (from + to) / 2)).sorted()
}

// From the first stop to the last, going as far each time as `can_join` allows, and at least to the
// next. It doubles its stride and then halves it, since a loop may have a million points.
fn fewest(stops: [Int], can_join: fn(Int, Int) -> Bool) -> List<Int> {
  var kept: List<Int> = [stops[0]], from = 0
  while from < stops.size - 1 {
    var good = from + 1, bad = stops.size
    while bad - good > 1 {
      next = if bad == stops.size { min(2 * good - from, stops.size - 1) } else { (good + bad) / 2 }
      if can_join(stops[from], stops[next]) { good = next } else { bad = next }
    }

    kept.push(stops[good])
    from = good
  }

  kept
}
