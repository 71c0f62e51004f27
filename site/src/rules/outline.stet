// An outline as it's drawn: a loop of corners, joined by straight edges or arcs.
import json { Json }
import ./geometry { Point, board_size, distance, on_board, signed_area, turn }
import ./ring { Ring }

pub const max_corners = 60

// An edge that's bent this much is a half circle, or a quarter of one.
pub const full_bend = 1000
pub const quarter_bend = 414

// How far an arc's straight pieces may stray from the true circle, in board units.
const arc_tolerance = 0.8

const most_pieces = 64

pub type Coordinate = Int where 0 <= it <= board_size

// How far the middle of an edge stands out to its left, in thousandths of half the edge's length.
pub type Bend = Int where -full_bend <= it <= full_bend

pub type PinNumber = Int where 1 <= it <= 9999

// `bend` belongs to the edge that leaves this corner. Corners of two icons are pinned together by
// having a number in common, so a pin follows its corner through every edit.
pub data Corner is Json { x: Coordinate, y: Coordinate, bend: Bend = 0, pins: List<PinNumber> = [] }

// Tones are painted in this order. An outline only melts into one of its own tone, so nothing has
// to jump from behind another outline to in front of it.
pub table Tone | label: Str {
  soft         | "Soft"
  solid        | "Solid"
  white        | "White"
  front        | "Front"
}

Tone is Json

// Outlines of two icons are kept apart by having a number in common, just as corners are pinned.
pub type ApartNumbers = List<Int> where it.size > 0

// `apart` is none in place of an empty list, so that it's left out of a save.
pub data Outline is Json { corners: List<Corner>, tone: Tone = :solid, apart: ApartNumbers? = none }
  where 3 <= corners.size <= max_corners

// An outline with its arcs cut into straight pieces. `corners` says which of the ring's points each
// drawn corner became.
pub type Trace { pub readonly ring: Ring, pub readonly corners: List<Int>, pub readonly tone: Tone }
  claim every index in @corners { 0 <= index < @ring.points.size }

pub fn Corner.point(self) -> Point { Point { x: @x, y: @y } }

pub fn Outline.after(self, index: Int) -> Corner { @corners[(index + 1) % @corners.size] }

pub fn Outline.apart_numbers(self) -> List<Int> { @apart else [] }

pub fn Outline.unpinned(self) -> Outline {
  Outline { ..self, corners: @corners.map(it => Corner { ..it, pins: [] }) }
}

// The drawing alone. A copy starts from this, since it gets no pins and isn't kept apart.
pub fn Outline.bare(self) -> Outline { Outline { ..@unpinned(), apart: none } }

// Tracing only sees the drawing, so pinning or keeping apart can't change a shape.
pub fn Outline.trace(self) -> Trace {
  claim result.tone == @tone and result.corners.size == @corners.size
  claim every i, corner in @corners { result.ring.points[result.corners[i]] == corner.point() }
  claim result.is_true_to(self)
  claim never panics

  @bare().trace_clockwise()
}

// Every trace runs clockwise, whichever way it was drawn. Matching a clockwise outline with a
// counterclockwise one is what would turn it inside out.
fn Outline.trace_clockwise(self) -> Trace {
  claim result.tone == @tone and result.corners.size == @corners.size
  claim result.is_true_to(self)
  claim never panics

  var points = List<Point>(), corners = List<Int>()
  for i, corner in @corners {
    invariant points.size <= i * most_pieces and every point in points { point.is_on_board() }
    invariant corners.size == i and (corners.first() else points.size) == 0
    invariant every j in 0..i {
      @has_edge(j, points, corners[j], corners.get(j + 1) else points.size)
    }

    corners.push(points.size)
    points.push(corner.point())
    points.extend(arc(corner.point(), @after(i).point(), corner.bend))
  }

  if signed_area(points) < 0.0 {
    last = points.size - 1
    points = points.reversed()
    corners = corners.map(index => last - index)
  }

  Trace { ring: Ring { points }, corners, tone: @tone }
}

// The ring is the drawing, read forward or backward, and has nothing else in it.
pub spec fn Trace.is_true_to(self, outline: Outline) -> Bool {
  last = @ring.points.size - 1
  outline.is_followed_by(@ring.points, @corners)
    or outline.is_followed_by(@ring.points.reversed(), @corners.map(index => last - index))
}

// The points are one edge after another, in the order that they were drawn. `starts` says where
// each edge begins.
spec fn Outline.is_followed_by(self, points: [Point], starts: [Int]) -> Bool {
  starts.size == @corners.size and starts[0] == 0 and every i, start in starts {
    @has_edge(i, points, start, starts.get(i + 1) else points.size)
  }
}

// A straight edge is its first corner alone. An arc goes on through points at even steps along it.
spec fn Outline.has_edge(self, edge: Int, points: [Point], start: Int, end: Int) -> Bool {
  corner = @corners.get(edge) else return false
  next = @corners.get(edge + 1) else @corners[0]
  0 <= start < end <= points.size
    and points[start] == Point { x: corner.x, y: corner.y }
    and (end == start + 1) == (corner.bend == 0)
    and every at in start + 1..end {
      points[at]
        == along_arc(corner.point(), next.point(), corner.bend, F64(at - start) / F64(end - start))
    }
}

// The point that's `part` of the way along a bent edge, where `part` is from 0 to 1.
pub fn along_arc(start: Point, end: Point, bend: Bend, part: F64) -> Point {
  // The chord to that point is the whole edge's chord, shortened and turned.
  half_angle = half_angle_of(bend)
  scale = if bend == 0 { part } else { (half_angle * part).sin() / half_angle.sin() }
  angle = half_angle * (part - 1.0)
  (dx, dy) = (F64(end.x - start.x) * scale, F64(end.y - start.y) * scale)
  on_board(
    F64(start.x) + dx * angle.cos() - dy * angle.sin(),
    F64(start.y) + dx * angle.sin() + dy * angle.cos(),
  )
}

// The bend that makes an edge stand out as far as this point does, or as near to that as it can.
pub fn bend_through(start: Point, end: Point, point: Point) -> Bend {
  if start == end { return 0 }
  bend = -2.0 * F64(full_bend * turn(start, end, point)) / distance(start, end).powi(2)
  bend.round().to_int_clamped(-full_bend, full_bend)
}

// Half of the angle that an arc turns through.
fn half_angle_of(bend: Bend) -> F64 { 2.0 * (F64(bend) / F64(full_bend)).atan() }

// The points between the two ends of an edge. A straight one has none.
pub fn arc(start: Point, end: Point, bend: Bend) -> List<Point> {
  claim result.is_empty() == (bend == 0) and result.size < most_pieces
  claim every i, point in result {
    point == along_arc(start, end, bend, F64(i + 1) / F64(result.size + 1))
  }

  if bend == 0 { return [] }
  half_angle = half_angle_of(bend).abs()
  radius = distance(start, end) / 2.0 / half_angle.sin()
  needed = half_angle * (radius / (2.0 * arc_tolerance)).sqrt()

  // With an even number of pieces, the very middle of the arc is one of its points.
  pieces = 2 * (needed / 2.0).ceil().to_int_clamped(1, most_pieces / 2)
  List.filled_by(pieces - 1, i => along_arc(start, end, bend, F64(i + 1) / F64(pieces)))
}
