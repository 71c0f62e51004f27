import random
import ./helpers { pin, polygon, square, traces }
import ./outline { Tone }

fn paired(from: [Trace], to: [Trace], wanted: [Pin] = [], apart: [Apart] = []) -> List<Int> {
  partners(from, to, pins.fitting(from, to, wanted), apart).map(partner => partner else -1)
}

test "outlines pair with their neighbors, whatever order they were drawn in" {
  from = traces([square(0, 0, 100), square(800, 0, 100)])
  to = traces([square(700, 0, 100), square(100, 0, 100)])
  expect paired(from, to) == [1, 0]
}

test "a row shuffles along, though the nearest pair would leave one outline a long way to go" {
  from = traces([square(0, 0, 100), square(300, 0, 100)])
  to = traces([square(310, 0, 100), square(600, 0, 100)])
  expect paired(from, to) == [0, 1]
}

test "a large outline gets the large partner, and a small one goes without" {
  from = traces([square(440, 440, 40), square(100, 100, 600)])
  expect paired(from, traces([square(160, 160, 600)])) == [-1, 0]
}

test "only outlines of one tone are paired" {
  from = traces([square(0, 0, 100, tone: :white), square(800, 800, 100)])
  expect paired(from, traces([square(0, 0, 100)])) == [-1, 0]
}

test "a pin pairs its outlines, and the rest make do" {
  both = traces([square(0, 0, 100), square(800, 0, 100)])
  expect paired(both, both, wanted: [pin((0, 0), (1, 0))]) == [1, 0]
}

test "each bar of a cross pairs with the one that leans its own way" {
  falling = polygon([(200, 260), (260, 200), (760, 700), (700, 760)])
  rising = polygon([(760, 260), (700, 200), (200, 700), (260, 760)])
  expect paired(traces([falling, rising]), traces([rising, falling])) == [1, 0]
}

type Line = Int where 0 <= it <= 2

// On so small a grid, many triangles have the same size and place.
test "an icon's outlines pair with their twins, in whatever order those were drawn" (
  triangles: [[(Line, Line); 3]; 6],
  seed: u32,
) {
  from = traces(triangles.map(corners => polygon(corners.map(((x, y)) => (x * 400, y * 400)))))
  var to = copy from, rng = random.new(seed)
  rng.shuffle(edit to)
  for i, j in paired(from, to) {
    expect Set.of(from[i].ring.points) == Set.of(to[j].ring.points)
  }
}

type Boxes = List<(Tone, u8)> where it.size <= 5

fn boxes(wanted: Boxes) -> List<Trace> {
  traces(
    wanted.map(
      ((tone, at)) => square(Int(at) * 3, 765 - Int(at) * 3, 1 + Int(at) % 190, tone: tone)
    )
  )
}

test "no outline goes without while one of its tone is free" (from: Boxes, to: Boxes) {
  chosen = paired(boxes(from), boxes(to))
  for i, (tone, _) in from {
    if chosen[i] == -1 {
      expect every j, other in to { other.0 != tone or chosen.has(j) }
    }
  }
}

test "outlines that are kept apart take no other partner, though there's one to spare" {
  (one, two) = (traces([square(0, 0, 100)]), traces([square(0, 0, 100), square(800, 0, 100)]))
  apart = [Apart { from: 0, to: 0 }]
  expect paired(one, two, apart: apart) == [-1] and paired(two, one, apart: apart) == [-1, -1]
  expect paired(two, two, apart: apart) == [-1, 1]
}

test "the rest are paired as if the two that are kept apart weren't there" (
  first: Boxes,
  second: Boxes,
  places: (u8, u8),
  tone: Tone,
) {
  (i, j) = (Int(places.0) % (first.size + 1), Int(places.1) % (second.size + 1))
  var from = boxes(first), to = boxes(second)
  var wanted = paired(from, to).map(it => if it >= j { it + 1 } else { it })
  wanted.insert(i, -1)
  from.insert(i, square(100, 100, 700, tone: tone).trace())
  to.insert(j, square(200, 200, 700, tone: tone).trace())
  expect paired(from, to, apart: [Apart { from: i, to: j }]) == wanted
}

fn most_by_trying_all(rows: [List<F64?>], taken: [Int]) -> F64 {
  row = rows.first() else return 0.0
  var most = most_by_trying_all(rows[1..], taken)
  for j, cell in row {
    if cell is some(value) and not taken.has(j) {
      most = max(most, value + most_by_trying_all(rows[1..], taken + [j]))
    }
  }

  most
}

test "no other choice of pairs is worth more" (cells: [[u8?; 3]; 4]) {
  rows = cells.map(row => row.map(cell => cell.map(it => F64(it))))
  var total = 0.0
  for (i, j) in best_pairs(rows, 3) { total += rows[i][j] else panic("that pair isn't open") }
  expect total == most_by_trying_all(rows, [])
}
