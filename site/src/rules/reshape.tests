import ./geometry { distance }
import ./helpers { point, polygon, square }

test "an edge bends out to the pointer, up to a half circle, and snaps back to straight" {
  box = square(200, 400, 400)
  expect edge_middle(bend_edge(box, 0, point(450, 280)), 0) == point(400, 280)
  expect edge_middle(bend_edge(box, 0, point(400, 0)), 0) == point(400, 200)
  expect bend_edge(box, 0, point(400, 403)) == box
}

test "an edge bulges outward whichever way its outline was drawn, up to a half circle" {
  box = square(200, 400, 400)
  for outline in [box, mirror(box)] {
    expect edge_middle(bulge_edge(outline, 0, 100), 0) == point(400, 380)
    expect edge_middle(bulge_edge(outline, 0, 5000), 0) == point(400, 200)
  }
}

test "splitting an arc keeps its curve" {
  halves = split_edge(bend_edge(square(200, 400, 400), 0, point(400, 200)), 0) else panic("no room")
  expect halves.corners[1].point() == point(400, 200)
  for edge in 0..2 {
    expect distance(edge_middle(halves, edge), point(400, 400)).is_near(200.0, 1.0)
  }
}

test "an outline keeps from three to sixty corners" {
  triangle = remove_corner(square(0, 0, 100), 0) else panic("a square has one to spare")
  expect triangle == polygon([(100, 0), (100, 100), (0, 100)])
  expect remove_corner(triangle, 0) is none
  expect split_edge(polygon(List.filled_by(60, i => (i, i % 2))), 0) is none
}

test "moving and resizing stop at the edge of the board" {
  expect shift(square(100, 100, 200), -500, 5000) == square(0, 760, 200)
  expect resize(square(100, 100, 200), 100, 100) == square(100, 100, 300)
  expect resize(square(100, 100, 200), 5000, 5000) == square(100, 100, 860)
  expect resize(square(100, 100, 200), -900, -900) == square(100, 100, 20)
}

test "a mirrored arc still bulges outward" {
  bulging = bend_edge(square(200, 200, 200), 1, point(450, 300))
  expect edge_middle(mirror(bulging), 1) == point(200, 300)
}

test "any outline can be changed in any way, and keeps its pins" (
  outline: Outline,
  dx: i16,
  dy: i16,
) {
  to = on_board(F64(dx), F64(dy))
  for changed in [
    shift(outline, dx, dy),
    resize(outline, dx, dy),
    mirror(outline),
    move_corner(outline, 0, to),
    bend_edge(outline, 0, to),
  ] {
    expect changed.corners.map(it => it.pins) == outline.corners.map(it => it.pins)
  }
}
