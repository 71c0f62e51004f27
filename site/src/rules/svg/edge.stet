// One edge of an outline, in place of a stretch of a file's loop.
import math
import vectors { vec2 }
import ../arcs { edge_fits, fitted_bend }
import ../geometry { Point, on_board }
import ../outline { Bend, arc, full_bend }
import ./contour { overshoot, points_along }
import ./curve { Curve, Vector }

// An outline has to be within 3 units of its loop. The rest is for flattening the two of them.
pub const reach = 2.9

// A stretch that's this near to a line or an arc was meant to be one.
const precision = 0.5

// Whether an edge, as the page draws it, is on the board and within reach of a stretch all along.
pub fn follows(start: Point, end: Point, bend: Bend, stretch: [Vector]) -> Bool {
  drawn = ([start].list() + arc(start, end, bend) + [end]).map(unrounded)
  edge_fits(start, end, bend) and gap(drawn, stretch) <= reach
}

pub fn nearest_unit(point: Vector) -> Point { on_board(point.x, point.y) }

// The bend of an edge between the stretch's rounded ends, if its true curve is this close to it.
pub fn bend_along(stretch: [Vector], tolerance: F64) -> Bend? {
  spec last = stretch[stretch.size - 1]
  claim if result is some(it) {
    follows(nearest_unit(stretch[0]), nearest_unit(last), it, stretch)
  }

  (start, end) = (nearest_unit(stretch[0]), nearest_unit(stretch[stretch.size - 1]))
  (from, to) = (unrounded(start), unrounded(end))
  height = if is_straight(stretch) {
    0.0
  } else {
    (half_angle_along(stretch, from, to) / 2.0).tan()
  }

  wanted = (height * F64(full_bend)).round().to_int_clamped(-full_bend, full_bend)
  bend = fitted_bend(start, end, wanted)
  curve = true_arc(from, to, 2.0 * (F64(bend) / F64(full_bend)).atan())

  // An edge can't follow a stretch off the board.
  if gap(curve, stretch) > min(tolerance + overshoot(stretch), reach) { return none }
  if follows(start, end, bend, stretch) { bend } else { none }
}

pub fn is_straight(stretch: [Vector]) -> Bool {
  gap([stretch[0], stretch[stretch.size - 1]], stretch) <= precision
}

// How many degrees a stretch turns through, if it's a line or an arc of up to half a circle.
pub fn even_turn(stretch: [Vector]) -> F64? {
  if is_straight(stretch) { return 0.0 }
  (start, end) = (stretch[0], stretch[stretch.size - 1])
  half_angle = half_angle_along(stretch, start, end)
  if gap(true_arc(start, end, half_angle), stretch) > precision { return none }
  2.0 * half_angle.abs().to_degrees()
}

// From any point of an arc, the way from its start and the way to its end differ by half the angle
// that it turns through. This averages that over a stretch, mostly by the points near its middle.
fn half_angle_along(stretch: [Vector], start: Vector, end: Vector) -> F64 {
  sine = math.sum_of(stretch, it => (it - start).cross(end - it))
  cosine = math.sum_of(stretch, it => (it - start).dot(end - it))
  sine.atan2(cosine).clamp(-math.pi / 2.0, math.pi / 2.0)
}

fn true_arc(start: Vector, end: Vector, half_angle: F64) -> List<Vector> {
  if half_angle == 0.0 { return [start, end] }
  points_along(Curve { start, end, form: :arc(vec2(start.y - end.y, end.x - start.x), half_angle) })
}

fn unrounded(point: Point) -> Vector { vec2(F64(point.x), F64(point.y)) }

// No point of either path is further than this from the other. It walks both together, each time
// passing whichever's next point is nearer to the piece that the other is on.
fn gap(a: [Vector], b: [Vector]) -> F64 {
  var widest = max((a[0] - b[0]).length(), (a[a.size - 1] - b[b.size - 1]).length())
  var i = 1, j = 1
  while i + 1 < a.size or j + 1 < b.size {
    by_a = if i + 1 < a.size { distance_to(a[i], b[j - 1], b[j]) } else { F64.infinity() }
    by_b = if j + 1 < b.size { distance_to(b[j], a[i - 1], a[i]) } else { F64.infinity() }
    widest = max(widest, min(by_a, by_b))
    if by_a < by_b { i += 1 } else { j += 1 }
  }

  widest
}

fn distance_to(point: Vector, start: Vector, end: Vector) -> F64 {
  (piece, offset) = (end - start, point - start)
  part = if start == end { 0.0 } else { offset.dot(piece) / piece.length_squared() }
  (offset - piece * part.clamp(0.0, 1.0)).length()
}
