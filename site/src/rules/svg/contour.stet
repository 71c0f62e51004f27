// A file's loop on the board, as straight pieces that are too short to tell from its curves.
import vectors { vec2 }
import ../geometry { board_size }
import ./curve { Curve, Loop, Vector }
import ./refusal { Refusal, largest_file }

// How far the pieces may stray from the curve, in board units.
const flatness = 0.05

// Only a curve that goes far off the board would need more pieces than this.
const most_pieces = 512

// A file is too small to give this many points to any loop that an outline could follow.
const most_points = 2 * largest_file

// A loop that's smaller than this both ways is a speck.
const least_size = 4.0

// A size that's exactly on a limit mustn't be taken to be past it, however its floats are rounded.
pub const float_error = 1e-6

// A corner is sharp if the loop turns by more than this there.
const sharp_degrees = 15.0

// Rounding in a file leaves tiny jogs, so a turn also has to show from this far on either side.
const sight = 5.0
const seen_degrees = 10.0

// Inside one curve, pieces only turn by this much at a cusp.
const cusp_degrees = 60.0

// `joints` has the index of each point at which a curve starts or has a cusp, and `kinks` has those
// of them at which the direction jumps.
pub data Contour { points: List<Vector>, joints: List<Int>, kinks: List<Int> }

pub data Extent { low: Vector, high: Vector }

pub fn contour_of(curves: Loop) -> Contour {
  var points = List<Vector>(), joints = List<Int>(), kinks = List<Int>()
  for i, curve in curves {
    before = curves[(i + curves.size - 1) % curves.size]
    joints.push(points.size)
    if turn_at(before.at(0.99), curve.start, curve.at(0.01)) > sharp_degrees {
      kinks.push(points.size)
    }

    along = points_along(curve)
    for k in 1..along.size - 1 {
      if turn_at(along[k - 1], along[k], along[k + 1]) > cusp_degrees {
        joints.push(points.size + k)
        kinks.push(points.size + k)
      }
    }

    if not along.all(it => it.is_finite()) { fail Refusal.off_board }
    points.extend(along[..along.size - 1])
    if points.size > most_points { fail Refusal.too_many_corners }
  }

  Contour { points, joints, kinks }
}

// Both ends are among them. With an even number of pieces, so is the very middle.
pub fn points_along(curve: Curve) -> List<Vector> {
  acceleration = match curve.form {
    :straight => 0.0
    :cubic(first, second) => 6.0 * max(
      (curve.start - first * 2.0 + second).length(),
      (first - second * 2.0 + curve.end).length(),
    )
    :arc(across, half_angle) => 2.0 * half_angle * (half_angle / half_angle.sin().abs())
      * (curve.end - curve.start).length().hypot(across.length())
  }

  needed = (acceleration / (8.0 * flatness)).sqrt()
  pieces = 2 * (needed / 2.0).ceil().to_int_clamped(1, most_pieces / 2)
  List.filled_by(pieces + 1, i => curve.at(F64(i) / F64(pieces)))
}

// In degrees, either way.
fn turn_at(before: Vector, at: Vector, after: Vector) -> F64 {
  (incoming, outgoing) = (at - before, after - at)
  if incoming.length() == 0.0 or outgoing.length() == 0.0 { return 180.0 }
  incoming.cross(outgoing).atan2(incoming.dot(outgoing)).abs().to_degrees()
}

// The index of each sharp corner. Of two that the board can't tell apart, only the first counts.
pub fn Contour.sharp_corners(self) -> List<Int> {
  lap = @lap_from(0)
  var distances: List<F64> = [0.0]
  for i in 1..lap.size {
    distances.push(distances[i - 1] + (lap[i] - lap[i - 1]).length())
  }

  var sharp = List<Int>()
  for index in @kinks {
    (behind, ahead) = (distances[index] - sight, distances[index] + sight)
    turn = turn_at(point_at(lap, distances, behind), lap[index], point_at(lap, distances, ahead))
    if turn <= seen_degrees { continue }
    is_repeat = [sharp.first(), sharp.last()].any(other => {
      earlier = other else return false
      way = distances[index] - distances[earlier]
      min(way, distances[lap.size - 1] - way) < sight and are_one(lap[index], lap[earlier])
    })

    if not is_repeat { sharp.push(index) }
  }

  sharp
}

fn are_one(a: Vector, b: Vector) -> Bool {
  (a - b).length() < 1.0 - float_error or a.map(F64.round) == b.map(F64.round)
}

// The point that's this far round a lap. `distances` says how far each of the lap's own points is.
fn point_at(lap: [Vector], distances: [F64], distance: F64) -> Vector {
  wanted = distance.floor_mod(distances[lap.size - 1])
  next = distances.partition_point(it => it <= wanted)
  if next == lap.size { return lap[0] }
  lap[next - 1].mix(
    lap[next],
    (wanted - distances[next - 1]) / (distances[next] - distances[next - 1]),
  )
}

// Its points from this one, right round to this one again.
pub fn Contour.lap_from(self, start: Int) -> List<Vector> {
  @points[start..] + @points[..start + 1]
}

pub fn extent_of(points: [Vector]) -> Extent {
  var low = points[0], high = points[0]
  for point in points { (low, high) = (low.min(point), high.max(point)) }
  Extent { low, high }
}

// How far some points go off the board, or 0.
pub fn overshoot(points: [Vector]) -> F64 {
  extent = extent_of(points)
  beyond = (-extent.low).max(extent.high - F64(board_size))
  max(max(beyond.x, beyond.y), 0.0)
}

// Whether it's a speck, or is all in one line and so has nothing to fill.
pub fn Contour.is_negligible(self) -> Bool {
  extent = extent_of(@points)
  if (extent.high - extent.low).max_abs_component() < least_size - float_error { return true }
  start = @points[0]
  furthest = @points.max_by(it => (it - start).length().ordered_bits()) else start
  direction = (furthest - start).normalize() else return false
  @points.all(it => direction.cross(it - start).abs() < float_error)
}

// Whether all of an area is inside it, give or take a unit.
pub fn Contour.covers(self, area: Extent) -> Bool {
  middle = area.low.mix(area.high, 0.5)
  half = (area.high - middle - 1.0).max(vec2(0.0, 0.0))
  var winding = 0
  for i, point in @points {
    (a, b) = (point - middle, @points[(i + 1) % @points.size] - middle)
    clearance = (a.min(b) - half).max(-half - a.max(b))
    passes_by = a.cross(b).abs() > (b - a).abs().dot(vec2(half.y, half.x))
    if max(clearance.x, clearance.y) <= 0.0 and not passes_by { return false }
    if (a.y <= 0.0) != (b.y <= 0.0) and (a.cross(b) > 0.0) == (b.y > 0.0) {
      winding += if b.y > 0.0 { 1 } else { -1 }
    }
  }

  winding != 0
}
