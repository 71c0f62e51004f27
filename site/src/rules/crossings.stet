// Finds where a closed path crosses itself. Touching counts too, since a path can pass through
// itself exactly at one of its points, as a symmetrical one often does.
import ./geometry { Point, signed_area, turn }

// Marking more crossings than this on one outline would only hide it.
pub const most_spots = 24

data Edge { index: Int, start: Point, end: Point, left: Int, right: Int }

// Whether a path that should run clockwise has twisted, either through itself or right over.
pub fn is_twisted(path: [Point]) -> Bool {
  signed_area(path) < 0.0 or not crossings(path, most: 1).is_empty()
}

// The spots where the path meets itself, up to `most` of them.
pub fn crossings(path: [Point], most: Int = most_spots) -> List<Point> {
  // Sweeping from left to right, each edge is only compared with those that start within its width.
  edges = edges_of(path).sorted_by(edge => edge.left)
  var spots = List<Point>()
  for i, edge in edges {
    for other in edges[i + 1..] {
      if other.left > edge.right { break }
      spot = meeting(edge, other, edges.size) else continue
      if not spots.has(spot) { spots.push(spot) }
      if spots.size == most { return spots }
    }
  }

  spots
}

// Points that sit on top of each other have no edge between them.
fn edges_of(path: [Point]) -> List<Edge> {
  var edges = List<Edge>()
  for i, start in path {
    end = path[(i + 1) % path.size]
    if start == end { continue }
    (left, right) = (min(start.x, end.x), max(start.x, end.x))
    edges.push(Edge { index: edges.size, start, end, left, right })
  }

  edges
}

fn meeting(a: Edge, b: Edge, edge_count: Int) -> Point? {
  if min(a.start.y, a.end.y) > max(b.start.y, b.end.y) { return none }
  if min(b.start.y, b.end.y) > max(a.start.y, a.end.y) { return none }

  // Neighbors always share a point, which only counts if the second runs back along the first.
  if (a.index + 1) % edge_count == b.index { return fold(a, b) }
  if (b.index + 1) % edge_count == a.index { return fold(b, a) }

  (before, after) = (turn(b.start, b.end, a.start), turn(b.start, b.end, a.end))
  if are_opposite(before, after)
      and are_opposite(turn(a.start, a.end, b.start), turn(a.start, a.end, b.end)) {
    part = F64(before) / (F64(before) - F64(after))
    return Point { x: between(a.start.x, a.end.x, part), y: between(a.start.y, a.end.y, part) }
  }

  if a.holds(b.start) { return b.start }
  if a.holds(b.end) { return b.end }
  if b.holds(a.start) { return a.start }
  if b.holds(a.end) { return a.end }
  none
}

fn fold(first: Edge, second: Edge) -> Point? {
  if first.holds(second.end) or second.holds(first.start) { first.end } else { none }
}

fn Edge.holds(self, point: Point) -> Bool {
  @left <= point.x <= @right
    and min(@start.y, @end.y) <= point.y <= max(@start.y, @end.y)
    and turn(@start, @end, point) == 0
}

fn are_opposite(a: Int, b: Int) -> Bool { (a < 0 and b > 0) or (a > 0 and b < 0) }

fn between(a: Int, b: Int, part: F64) -> Int { a + (F64(b - a) * part).round().to_int_clamped() }
