import random
import ./circles { edges_of }
import ./geometry { distance }
import ./helpers { point, polygon, square }

test "an edge bends out to the pointer, up to a half circle, and snaps back to straight" {
  box = square(200, 400, 400)
  expect edge_middle(bend_edge(box, 0, point(450, 280)), 0) == point(400, 280)
  expect edge_middle(bend_edge(box, 0, point(400, 0)), 0) == point(400, 200)
  expect bend_edge(box, 0, point(400, 403)) == box
}

test "an edge bulges outward whichever way its outline was drawn, up to a half circle" {
  box = square(200, 400, 400)
  for outline in [box, mirror(box)] {
    expect edge_middle(bulge_edge(outline, 0, 100), 0) == point(400, 380)
    expect edge_middle(bulge_edge(outline, 0, 5000), 0) == point(400, 200)
  }
}

test "splitting an arc keeps its curve" {
  halves = split_edge(bend_edge(square(200, 400, 400), 0, point(400, 200)), 0) else panic("no room")
  expect halves.corners[1].point() == point(400, 200)
  for edge in 0..2 {
    expect distance(edge_middle(halves, edge), point(400, 400)).is_near(200.0, 1.0)
  }
}

test "an outline keeps from three to sixty corners" {
  triangle = remove_corner(square(0, 0, 100), 0) else panic("a square has one to spare")
  expect triangle == polygon([(100, 0), (100, 100), (0, 100)])
  expect remove_corner(triangle, 0) is none
  expect split_edge(polygon(List.filled_by(60, i => (i, i % 2))), 0) is none
}

test "moving and resizing stop at the edge of the board" {
  expect shift(square(100, 100, 200), -500, 5000) == square(0, 760, 200)
  expect resize(square(100, 100, 200), 100, 100) == square(100, 100, 300)
  expect resize(square(100, 100, 200), 5000, 5000) == square(100, 100, 860)
  expect resize(square(100, 100, 200), -900, -900) == square(100, 100, 20)
}

test "a mirrored arc still bulges outward" {
  bulging = bend_edge(square(200, 200, 200), 1, point(450, 300))
  expect edge_middle(mirror(bulging), 1) == point(200, 300)
}

test "any outline can be changed in any way, and keeps its pins" (
  outline: Outline,
  dx: i16,
  dy: i16,
) {
  to = on_board(F64(dx), F64(dy))
  for changed in [
    shift(outline, dx, dy),
    resize(outline, dx, dy),
    mirror(outline),
    move_corner(outline, 0, to),
    bend_edge(outline, 0, to),
  ] {
    expect changed.corners.map(it => it.pins) == outline.corners.map(it => it.pins)
  }
}

// A triangle whose first edge has these ends and this bend.
fn with_arc(start: (Int, Int), end: (Int, Int), bend: Bend) -> Outline {
  var outline = polygon([start, end, (480, 480)])
  outline.corners[0].bend = bend
  outline
}

test "snapping to a quarter circle never takes an arc off the board" {
  for (top, bend) in [(100, 400), (103, 412), (104, 414)] {
    box = square(200, top, 500)
    expect bend_edge(box, 0, point(450, top - 100)).corners[0].bend == bend
    expect bulge_edge(box, 0, 400).corners[0].bend == bend
  }
}

test "an edge along the side of the board only bends inward" {
  box = square(0, 0, 960)
  for edge in 0..4 {
    expect bulge_edge(box, edge, 50) == box and bulge_edge(box, edge, -50).corners[edge].bend == -50
  }
}

test "an arc that's a hair over the edge stays put when it's bent further" {
  dome = with_arc((200, 100), (700, 100), 401)
  expect bulge_edge(dome, 0, 50) == dome and bulge_edge(dome, 0, -50).corners[0].bend == 351
}

test "bending goes on until the arc touches the edge" (from: Corner, to: Corner) {
  straight = with_arc((from.x, from.y), (to.x, to.y), 0)
  for amount in [-full_bend, full_bend] {
    edge = edges_of(bulge_edge(straight, 0, amount))[0]
    wanted = if straight.trace().corners[0] == 0 { amount } else { -amount }
    expect edge.overshoot() < 1e-6 and (edge.bend == wanted or edge.stops_short_of(wanted))
  }
}

// With its middle simply rounded, the first would change by 10 units. The second touches two sides.
test "splitting an arc that grazes the edge of the board keeps its curve" {
  outline = each(with_arc((583, 0), (526, 960), 844), with_arc((957, 107), (0, 38), 974))
  halves = split_edge(outline, 0) else panic("no room")
  expect_same_curve(outline, halves, 0)
  expect edges_of(halves).all(it => it.is_on_board())
}

// Arcs are hardest to fit when a corner is on the edge of the board, or very near it.
fn somewhere(edit rng: random.Rng) -> Point {
  [x, y] = List.filled_by(2, _ => {
    gap = rng.below([1, 4, 40, 481, 481][rng.below(5)])
    if rng.below(2) == 0 { gap } else { 960 - gap }
  }) else panic("there are two")

  point(x, y)
}

// Each arc keeps its bend, unless that would take it off the board.
fn expect_just_shallow_enough(before: Outline, after: Outline) {
  for i, edge in edges_of(after) {
    wanted = before.corners[i].bend
    expect edge.bend == wanted or edge.stops_short_of(wanted)
  }
}

// A flip of -1 is a mirror image.
fn expect_same_shape(before: Outline, after: Outline, flip: Int) {
  (first, first_after) = (before.corners[0], after.corners[0])
  expect after.corners == before.corners.map(it => Corner {
    x: first_after.x + flip * (it.x - first.x),
    y: first_after.y + it.y - first.y,
    bend: flip * it.bend,
  })
}

fn expect_same_curve(before: Outline, after: Outline, edge: Size) {
  (whole, halves) = (edges_of(before), edges_of(after))
  expect halves[..edge] == whole[..edge] and halves[edge + 2..] == whole[edge + 1..]
  for half in 0..2 {
    for tenth in 0..=10 {
      (x, y) = whole[edge].at(F64(10 * half + tenth) / 20.0)
      (new_x, new_y) = halves[edge + half].at(F64(tenth) / 10.0)
      expect (new_x - x).hypot(new_y - y) <= 2.0
    }
  }
}

fn edit_at_random(edit rng: random.Rng, outline: Outline) -> Outline {
  index = rng.below(outline.corners.size)
  to = somewhere(edit rng)
  (dx, dy) = (to.x - 480, to.y - 480)
  match rng.below(8) {
    0 => bend_edge(outline, index, to)
    1 => bulge_edge(outline, index, dx)
    2 => remove_corner(outline, index) else outline
    3 => {
      changed = move_corner(outline, index, to)
      expect changed.corners[index].point() == to
      expect_just_shallow_enough(outline, changed)
      changed
    }
    4 => {
      changed = resize(outline, dx, dy)
      expect_just_shallow_enough(outline, changed)
      changed
    }
    5 => {
      changed = shift(outline, dx, dy)
      expect_same_shape(outline, changed, 1)
      changed
    }
    6 => {
      changed = mirror(outline)
      expect_same_shape(outline, changed, -1)
      changed
    }
    else => {
      changed = split_edge(outline, index) else return outline
      expect_same_curve(outline, changed, index)
      changed
    }
  }
}

test "no edit takes an arc off the board, or changes a shape that it should only carry" (
  seed: u32,
) {
  var rng = random.new(seed)
  for _ in 0..20 {
    var outline = polygon(List.filled_by(3, _ => somewhere(edit rng)).map(it => (it.x, it.y)))
    for _ in 0..30 {
      outline = edit_at_random(edit rng, outline)
      expect edges_of(outline).all(it => it.is_on_board())
    }
  }
}
