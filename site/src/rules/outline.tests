import ./helpers { path, point, polygon, square }

test "straight edges are traced with no extra points" {
  traced = square(100, 100, 200).trace()
  expect traced.ring.points == path([(100, 100), (300, 100), (300, 300), (100, 300)])
  expect traced.corners == [0, 1, 2, 3]
}

test "an outline that was drawn counterclockwise is traced clockwise" {
  traced = polygon([(0, 0), (0, 100), (100, 100)]).trace()
  expect traced.ring.points == path([(100, 100), (0, 100), (0, 0)])
  expect traced.corners == [2, 1, 0]
}

test "no trace runs counterclockwise" (outline: Outline) {
  expect signed_area(outline.trace().ring.points) >= 0.0
}

test "a bend stands out to the left of its edge" {
  expect along_arc(point(200, 500), point(600, 500), 1000, 0.5) == point(400, 300)
  expect along_arc(point(200, 500), point(600, 500), -250, 0.5) == point(400, 550)
  expect along_arc(point(200, 500), point(600, 500), 0, 0.25) == point(300, 500)
}

test "four quarter bends make a circle" {
  var circle = polygon([(480, 180), (780, 480), (480, 780), (180, 480)])
  for edit corner in circle.corners { corner.bend = 414 }
  points = circle.trace().ring.points
  expect points.size == 48
  expect points.all(it => distance(it, point(480, 480)).is_near(300.0, 1.0))
}

test "an arc stops at the edge of the board" (outline: Outline) {
  expect outline.trace().ring.points.all(it => 0 <= it.x <= 960 and 0 <= it.y <= 960)
}

test "an arc that would leave the board is flattened against its edge" {
  var dome = polygon([(200, 100), (600, 100), (400, 500)])
  dome.corners[0].bend = full_bend

  // Its circle has a radius of 200, and meets the top of the board 173 to each side of its center.
  flat = dome.trace().ring.points.filter(it => it.y == 0)
  expect flat.first() == point(227, 0) and flat.last() == point(573, 0) and flat.has(point(400, 0))
}

// The plain way to follow an arc: find its circle's center, and swing round that. It stops at the
// edge of the board, but isn't rounded.
fn on_true_arc(start: Point, end: Point, bend: Bend, part: F64) -> (F64, F64) {
  (dx, dy, height) = (F64(end.x - start.x), F64(end.y - start.y), F64(bend) / 1000.0)
  out = (height * height - 1.0) / (4.0 * height)
  (x, y) = (F64(start.x) + dx / 2.0 + dy * out, F64(start.y) + dy / 2.0 - dx * out)
  radius = (F64(start.x) - x).hypot(F64(start.y) - y)
  angle = (F64(start.y) - y).atan2(F64(start.x) - x) + 4.0 * height.atan() * part
  ((x + radius * angle.cos()).clamp(0.0, 960.0), (y + radius * angle.sin()).clamp(0.0, 960.0))
}

test "an arc's points are rounded from its circle, and its pieces stay within 1.6 units of that" (
  from: Corner,
  to: Corner,
) {
  if from.bend == 0 { return }
  (start, end) = (from.point(), to.point())
  points = [start] + arc(start, end, from.bend) + [end]
  pieces = F64(points.size - 1)
  for i in 1..points.size {
    (a, b) = (points[i - 1], points[i])
    (x, y) = on_true_arc(start, end, from.bend, F64(i) / pieces)
    expect F64(b.x).is_near(x, 0.501) and F64(b.y).is_near(y, 0.501)

    // A piece that's been flattened is no longer a chord of the circle.
    if [a.x, a.y, b.x, b.y].any(it => it == 0 or it == 960) { continue }
    (middle_x, middle_y) = on_true_arc(start, end, from.bend, (F64(i) - 0.5) / pieces)
    expect (F64(a.x + b.x) / 2.0 - middle_x).hypot(F64(a.y + b.y) / 2.0 - middle_y) <= 1.6
  }
}

test "a place is found along its edge, in either lap" {
  ring = square(100, 100, 200).trace().ring
  expect ring.at(125) == point(30000, 15000)
  expect ring.at(525) == point(30000, 15000)
  expect ring.at(799) == point(10000, 10200)
}
