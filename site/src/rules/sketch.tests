import math
import ./circles { edges_of }
import ./geometry { on_board }
import ./helpers { path, point, polygon }
import ./outline { Coordinate }

test "a box can be dragged out from any corner" {
  expect box(point(300, 100), point(100, 200))
    == polygon([(100, 100), (300, 100), (300, 200), (100, 200)])
}

test "a circle stays round at the edge of the board" {
  round = circle(point(100, 400), point(500, 400)) else panic("no circle")
  expect round.corners.map(it => it.point()) == path([(100, 300), (200, 400), (100, 500), (0, 400)])
}

test "a click, or a flat box, draws nothing" {
  here = point(300, 300)
  expect box(here, point(500, 300)) is none and circle(here, point(302, 300)) is none
  expect freehand([here, here, here, here]) is none and through([here, point(0, 0)]) is none
}

test "a wobbly freehand circle becomes a few arcs" {
  stroke = List.filled_by(120, i => {
    (angle, radius) = (math.tau * F64(i) / 120.0, 300.0 + F64(i % 3))
    on_board(480.0 + radius * angle.cos(), 480.0 + radius * angle.sin())
  })

  outline = freehand(stroke) else panic("nothing was drawn")
  expect outline.corners.size <= 6
  expect outline.trace().ring.points.all(it => distance(it, point(480, 480)).is_near(301.0, 10.0))
}

test "a freehand square keeps its corners and its straight sides" {
  side = List.filled_by(20, i => i * 20)
  stroke = side.map(it => point(100 + it, 100))
    + side.map(it => point(500, 100 + it))
    + side.map(it => point(500 - it, 500))
    + side.map(it => point(100, 500 - it))
  expect freehand(stroke) == polygon([(100, 100), (500, 100), (500, 500), (100, 500)])
}

test "a long scribble still makes an outline" {
  expect freehand(List.filled_by(600, i => point(i * 389 % 900, i * i % 907))) is not none
}

test "any stroke can be fitted" (stroke: List<(Coordinate, Coordinate)>) {
  points = stroke.map(((x, y)) => point(x, y))
  if freehand(points) is some(outline) { expect outline.corners.all(it => points.has(it.point())) }
}

type Radius = Int where 20 <= it <= 480

// The pointer stops at the edge of the board, so a stroke that goes past it is flat there.
test "no circle, by its tool or by hand, has an arc that leaves the board" (
  x: Coordinate,
  y: Coordinate,
  radius: Radius,
) {
  stroke = List.filled_by(60, i => {
    angle = math.tau * F64(i) / 60.0
    on_board(F64(x) + F64(radius) * angle.cos(), F64(y) + F64(radius) * angle.sin())
  })

  for drawn in [circle(point(x, y), point(x + radius, y)), freehand(stroke)] {
    if drawn is some(outline) { expect edges_of(outline).all(it => it.is_on_board()) }
  }
}
