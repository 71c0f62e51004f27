import ./geometry { turn }
import ./helpers { path, ring_of }

const triangle = ring_of([(0, 0), (8, 0), (0, 8)])
const box = ring_of([(0, 0), (4, 0), (4, 4), (0, 4)])

fn links_of(pairs: [(Int, Int)]) -> List<Link> { pairs.map(((from, to)) => Link { from, to }) }

fn ties_of(pairs: [(Int, Int)]) -> List<Tie> { pairs.map(((from, to)) => Tie { from, to }) }

test "a route that keeps the rules is followed as it is" {
  route = links_of([(0, 0), (100, 100), (150, 200), (200, 300)])
  matching = Matching(triangle, box, [], route)
  expect matching.links == route
  expect matching.points_at(complete / 2)
    == path([(0, 0), (6, 0), (4, 4), (0, 6)]).map(it => it.times(magnification))
}

test "a route that skips a corner is made to stop there" {
  matching = Matching(triangle, box, [], links_of([(0, 0), (150, 50), (200, 300)]))
  expect matching.links
    == links_of([(0, 0), (100, 50), (150, 50), (200, 100), (200, 200), (200, 300)])
}

test "pins win over the route" {
  route = links_of([(0, 0), (100, 100), (150, 200), (200, 300)])
  matching = Matching(triangle, box, ties_of([(2, 1), (0, 0)]), route)
  expect matching.links == links_of([(200, 100), (200, 200), (200, 300), (300, 400), (400, 500)])
}

test "pins are in order if they go round both rings the same way" {
  expect are_in_order(ties_of([(0, 3), (1, 0), (2, 2)]))
  expect are_in_order(ties_of([(0, 1), (1, 0)]))
  expect not are_in_order(ties_of([(0, 0), (1, 2), (2, 1)]))
  expect not are_in_order(ties_of([(0, 0), (1, 0)]))
}

// Leaves out repeated points, and those that are in the middle of a straight edge.
fn corners_of(points: [Point]) -> List<Point> {
  distinct = Set.of(points).keys()
  size = distinct.size
  List
    .filled_by(size, i => i)
    .filter(i => turn(distinct[(i + size - 1) % size], distinct[i], distinct[(i + 1) % size]) != 0)
    .map(i => distinct[i])
    .sorted_by(it => (it.x, it.y))
}

test "both ends keep their shape, however bad the route" (route: List<(i16, i16)>) {
  links = route.map(((from, to)) => Link { from: Int(from) % 900, to: Int(to) % 900 })
  matching = Matching(triangle, box, [], links)
  expect corners_of(matching.points_at(0))
    == corners_of(triangle.points.map(it => it.times(magnification)))
  expect corners_of(matching.points_at(complete))
    == corners_of(box.points.map(it => it.times(magnification)))
}
