// New outlines, from what someone has drawn with each tool. Each is none if there's too little.
import ./arcs { fitted_bend }
import ./geometry { Point, board_size, bounds, distance, turn }
import ./outline { Bend, Corner, Outline, along_arc, bend_through, max_corners, quarter_bend }

// Anything smaller across than this was a slip of the hand.
const least_size = 16

// How far a fitted edge may stray from a freehand stroke, in board units.
const usual_tolerance = 9.0

pub fn through(points: [Point]) -> Outline? { outline_of(points.map(point => corner_at(point, 0))) }

pub fn box(a: Point, b: Point) -> Outline? {
  if a.x == b.x or a.y == b.y { return none }
  edges = bounds([a, b])
  through([
    Point { x: edges.left, y: edges.top },
    Point { x: edges.right, y: edges.top },
    Point { x: edges.right, y: edges.bottom },
    Point { x: edges.left, y: edges.bottom },
  ])
}

// It stops growing when it reaches the edge of the board.
pub fn circle(center: Point, rim: Point) -> Outline? {
  room = min(min(center.x, board_size - center.x), min(center.y, board_size - center.y))
  radius = distance(center, rim).round().to_int_clamped(0, room)
  outline_of([(0, -1), (1, 0), (0, 1), (-1, 0)].map(((x, y)) => {
    corner_at(Point { x: center.x + x * radius, y: center.y + y * radius }, quarter_bend)
  }))
}

// Fits a few arcs and lines to a stroke, and closes it. A scribble is fitted more loosely.
pub fn freehand(stroke: [Point]) -> Outline? {
  if stroke.size < 3 { return none }
  closed = stroke + [stroke[0]]
  var tolerance = usual_tolerance
  loop {
    corners = fit(closed, tolerance, 3)
    if corners.size <= max_corners { return outline_of(corners) }
    tolerance *= 1.5
  }
}

// The corners of at least `fewest` edges that follow a stroke, without the one at its very end.
fn fit(stroke: [Point], tolerance: F64, fewest: Int) -> List<Corner> {
  (start, end) = (stroke[0], stroke[stroke.size - 1])
  if stroke.size == 2 { return [corner_at(start, 0)] }
  split = furthest_from_chord(stroke)
  if fewest <= 1 {
    for bend in [0, fitted_bend(start, end, bend_through(start, end, stroke[split]))] {
      if follows(stroke, bend, tolerance) { return [corner_at(start, bend)] }
    }
  }

  before = fit(stroke[..split + 1], tolerance, fewest - 1)
  before + fit(stroke[split..], tolerance, fewest - before.size)
}

// If the stroke ends where it began, this is the point that's furthest from there.
fn furthest_from_chord(stroke: [Point]) -> Size {
  (start, end) = (stroke[0], stroke[stroke.size - 1])
  var furthest = stroke.size / 2, most = 0.0
  for i in 1..stroke.size - 1 {
    gap = if start == end {
      distance(start, stroke[i])
    } else {
      F64(turn(start, end, stroke[i]).abs())
    }

    if gap > most { (furthest, most) = (i, gap) }
  }

  furthest
}

fn follows(stroke: [Point], bend: Bend, tolerance: F64) -> Bool {
  (start, end) = (stroke[0], stroke[stroke.size - 1])
  pieces = (2.0 * distance(start, end) / tolerance).to_int_clamped(1, 400)
  edge = List.filled_by(pieces + 1, i => along_arc(start, end, bend, F64(i) / F64(pieces)))
  stroke.all(point => edge.any(it => distance(it, point) <= tolerance))
}

fn corner_at(point: Point, bend: Bend) -> Corner { Corner { x: point.x, y: point.y, bend } }

fn outline_of(corners: List<Corner>) -> Outline? {
  if not (3 <= corners.size <= max_corners) { return none }
  if bounds(corners.map(it => it.point())).diagonal() < F64(least_size) { return none }
  Outline { corners }
}
