import ./helpers { path, point }

test "a plain shape has no crossings, even with repeated points and points along its edges" {
  box = path([(0, 0), (0, 0), (5, 0), (10, 0), (10, 10), (10, 10), (0, 10), (0, 0)])
  expect crossings(box) == []
  expect not is_twisted(box)
}

test "a bow tie crosses at its knot, whether or not it has a point there" {
  expect crossings(path([(0, 0), (30, 30), (30, 10), (0, 10)])) == [point(10, 10)]
  expect crossings(path([(0, 0), (10, 10), (30, 30), (30, 10), (10, 10), (0, 10)]))
    == [point(10, 10)]
}

test "a five-pointed star in one stroke crosses five times" {
  star = path([(50, 0), (80, 90), (0, 35), (100, 35), (20, 90)])
  expect crossings(star).size == 5
  expect crossings(star, most: 2).size == 2
}

test "a shape that has turned right over is twisted, though it doesn't cross" {
  mirrored = path([(0, 0), (0, 10), (10, 10)])
  expect crossings(mirrored) == [] and is_twisted(mirrored)
}

test "a shape that has shrunk to a point isn't twisted" {
  expect not is_twisted(path([(4, 4), (4, 4), (4, 4)]))
}

type Small = Int where 0 <= it <= 3

// The slow way: go round in tiny steps, and see whether any spot is visited twice. On so small a
// grid, edges can only meet at a fraction whose denominator divides the number of steps.
fn revisits_a_spot(points: [Point]) -> Bool {
  steps = 2 * 2 * 2 * 2 * 3 * 3 * 5 * 7 * 11 * 13
  var seen = Set<Point>()
  for i, a in points {
    b = points[(i + 1) % points.size]
    if a == b { continue }
    for (part, whole) in fractions() {
      along = steps / whole * part
      spot = point(a.x * steps + (b.x - a.x) * along, a.y * steps + (b.y - a.y) * along)
      if seen.has(spot) { return true }
      seen.add(spot)
    }
  }

  false
}

// Every fraction from 0 up to 1 whose denominator is the cross product of two edges on the grid.
fn fractions() -> List<(Int, Int)> {
  var found = List<(Int, Int)>()
  for whole in [1, 2, 3, 4, 5, 6, 7, 8, 9, 10, 11, 12, 13, 15, 18] {
    for part in 0..whole {
      if part.gcd(whole) == 1 { found.push((part, whole)) }
    }
  }

  found
}

test "a path has a crossing just if a walk round it visits a spot twice" (
  corners: [(Small, Small); 6],
  left_out: Small,
) {
  points = corners[left_out..].map(((x, y)) => point(x, y))
  expect crossings(points).is_empty() == not revisits_a_spot(points)
}
