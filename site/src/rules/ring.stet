// A ring is a closed path of straight edges, which is the form in which outlines are matched.
import ./geometry { Point, blend }

// A *place* says how far round a ring something is. Each edge has this many places, so 250 is
// halfway from point 2 to point 3. Places go on into a second lap, for a walk that starts partway.
pub const grain = 100

pub data Ring { points: List<Point> }
  where not points.is_empty() and points.all(it => it.is_on_board())

// The ring that an outline without a partner grows from, or shrinks to.
pub fn dot(point: Point) -> Ring { Ring { points: [point] } }

// The number of places in one lap.
pub fn Ring.lap(self) -> Int { @points.size * grain }

// The point with this index, counting on into a second lap.
pub fn Ring.point(self, index: Int) -> Point {
  require 0 <= index <= 2 * @points.size

  if index == 2 * @points.size { return @points[0] }
  @points[if index < @points.size { index } else { index - @points.size }]
}

// The index of the highest point, or the leftmost of several.
pub fn Ring.top_index(self) -> Int {
  var top = 0
  for index, point in @points {
    if (point.y, point.x) < (@points[top].y, @points[top].x) { top = index }
  }

  top
}

// Where a place is, magnified `grain` times.
pub fn Ring.at(self, place: Int) -> Point {
  require 0 <= place < 2 * @lap()
  spec start = @point(place / grain)
  spec end = @point(place / grain + 1)

  // An added point is exactly on its edge, so adding it never changes the shape.
  claim (result.x - start.x * grain) * (end.y - start.y)
    == (result.y - start.y * grain) * (end.x - start.x)
  claim min(start.x, end.x) * grain <= result.x <= max(start.x, end.x) * grain
  claim min(start.y, end.y) * grain <= result.y <= max(start.y, end.y) * grain
  claim if place % grain == 0 { result == start.times(grain) }

  edge = place / grain
  blend(@point(edge), @point(edge + 1), place % grain, grain)
}
