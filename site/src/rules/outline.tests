import ./arcs { fitted, fitted_bend }
import ./circles { Edge }
import ./helpers { flattened_story, path, point, polygon, square }

test "straight edges are traced with no extra points" {
  traced = square(100, 100, 200).trace()
  expect traced.ring.points == path([(100, 100), (300, 100), (300, 300), (100, 300)])
  expect traced.corners == [0, 1, 2, 3]
}

test "an outline that was drawn counterclockwise is traced clockwise" {
  traced = polygon([(0, 0), (0, 100), (100, 100)]).trace()
  expect traced.ring.points == path([(100, 100), (0, 100), (0, 0)])
  expect traced.corners == [2, 1, 0]
}

test "no trace runs counterclockwise" (outline: Outline) {
  expect signed_area(outline.trace().ring.points) >= 0.0
}

test "a bend stands out to the left of its edge" {
  expect along_arc(point(200, 500), point(600, 500), 1000, 0.5) == point(400, 300)
  expect along_arc(point(200, 500), point(600, 500), -250, 0.5) == point(400, 550)
  expect along_arc(point(200, 500), point(600, 500), 0, 0.25) == point(300, 500)
}

test "four quarter bends make a circle" {
  var circle = polygon([(480, 180), (780, 480), (480, 780), (180, 480)])
  for edit corner in circle.corners { corner.bend = 414 }
  points = circle.trace().ring.points
  expect points.size == 48
  expect points.all(it => distance(it, point(480, 480)).is_near(300.0, 1.0))
}

test "an arc stops at the edge of the board, and isn't flattened against it" {
  dome = fitted(flattened_story().keyframes[0].icon.outlines[0])
  top = dome.trace().ring.points.filter(it => it.y <= 100)
  expect top.filter(it => it.y == 0) == [point(450, 0)]

  // The circle through that point and the arc's two ends has its center at (450, 362.5).
  expect top.all(it => F64(it.x - 450).hypot(F64(it.y) - 362.5).is_near(362.5, 1.0))
}

test "a trace is on the board, even if its arcs haven't been fitted" (outline: Outline) {
  expect outline.trace().ring.points.all(it => 0 <= it.x <= 960 and 0 <= it.y <= 960)
}

test "an arc's points are rounded from its circle, and its pieces stay within 1.6 units of that" (
  from: Corner,
  to: Corner,
) {
  (start, end) = (from.point(), to.point())
  edge = Edge { start, end, bend: fitted_bend(start, end, from.bend) }
  points = [start] + arc(start, end, edge.bend) + [end]
  pieces = F64(points.size - 1)
  for i in 1..points.size {
    (a, b) = (points[i - 1], points[i])
    (x, y) = edge.at(F64(i) / pieces)
    expect F64(b.x).is_near(x, 0.501) and F64(b.y).is_near(y, 0.501)
    (middle_x, middle_y) = edge.at((F64(i) - 0.5) / pieces)
    expect (F64(a.x + b.x) / 2.0 - middle_x).hypot(F64(a.y + b.y) / 2.0 - middle_y) <= 1.6
  }
}

test "a place is found along its edge, in either lap" {
  ring = square(100, 100, 200).trace().ring
  expect ring.at(125) == point(30000, 15000)
  expect ring.at(525) == point(30000, 15000)
  expect ring.at(799) == point(10000, 10200)
}
