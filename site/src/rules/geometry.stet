// Plane geometry in whole numbers, so that every answer is exact. As in SVG, y grows downward.

// Icons are drawn on a square board with sides of this length.
pub const board_size = 960

pub data Point { x: Int, y: Int }

// The point that's `part` out of `whole` of the way from a to b. It comes back magnified `whole`
// times, so that nothing has to be rounded.
pub fn blend(a: Point, b: Point, part: Int, whole: Int) -> Point {
  Point { x: a.x * (whole - part) + b.x * part, y: a.y * (whole - part) + b.y * part }
}

pub fn Point.times(self, factor: Int) -> Point { Point { x: @x * factor, y: @y * factor } }

pub fn distance(a: Point, b: Point) -> F64 { F64(b.x - a.x).hypot(F64(b.y - a.y)) }

pub fn Point.is_on_board(self) -> Bool { 0 <= @x <= board_size and 0 <= @y <= board_size }

// The nearest whole point that's on the board.
pub fn on_board(x: F64, y: F64) -> Point {
  Point { x: x.round().to_int_clamped(0, board_size), y: y.round().to_int_clamped(0, board_size) }
}

// Positive if c is to the right of someone walking from a to b, and zero if the three are in line.
pub fn turn(a: Point, b: Point, c: Point) -> Int {
  (b.x - a.x) * (c.y - a.y) - (b.y - a.y) * (c.x - a.x)
}

// The area inside a closed path, which is negative if the path runs counterclockwise.
pub fn signed_area(path: [Point]) -> F64 {
  var doubled = 0.0
  for i in 2..path.size { doubled += F64(turn(path[0], path[i - 1], path[i])) }
  doubled / 2.0
}

pub data Bounds { left: Int, top: Int, right: Int, bottom: Int }

pub fn bounds(points: [Point]) -> Bounds {
  require not points.is_empty()

  first = points[0]
  var box = Bounds { left: first.x, top: first.y, right: first.x, bottom: first.y }
  for point in points {
    box = Bounds {
      left: min(box.left, point.x),
      top: min(box.top, point.y),
      right: max(box.right, point.x),
      bottom: max(box.bottom, point.y),
    }
  }

  box
}

pub fn Bounds.center(self) -> Point { Point { x: (@left + @right) / 2, y: (@top + @bottom) / 2 } }

pub fn Bounds.diagonal(self) -> F64 { F64(@right - @left).hypot(F64(@bottom - @top)) }
