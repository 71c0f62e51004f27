// How some loops overlap, found by looking along the middle of each row of the board.
import ../geometry { board_size }
import ../outline { max_corners }
import ./curve { Vector }

// Two loops that share a curve may be flattened differently, which leaves gaps this narrow.
const least_width = 0.25

// All of the board that the loops wind round in the same way. `windings` has a count for each loop.
pub data Patch { windings: List<Int>, area: F64 }

pub fn Patch.is_in(self, index: Int) -> Bool { @windings[index] != 0 }

data Crossing { x: F64, index: Int, direction: Int }

// Rows are a unit high, except where they're split at one of the heights in `cuts`.
pub fn patches_of(loops: [List<Vector>], cuts: [F64] = []) -> List<Patch> {
  var tops = List.filled_by(board_size + 1, y => F64(y))
  tops.extend(cuts.filter(y => 0.0 < y < F64(board_size) and y != y.floor()))
  tops.sort_with((a, b) => a < b)
  middles = List.filled_by(tops.size - 1, row => (tops[row] + tops[row + 1]) / 2.0)

  var rows = List.filled(middles.size, List<Crossing>())
  for index, points in loops {
    for i, a in points {
      b = points[(i + 1) % points.size]
      for row in row_below(middles, min(a.y, b.y))..row_below(middles, max(a.y, b.y)) {
        x = a.x + (b.x - a.x) * (middles[row] - a.y) / (b.y - a.y)
        rows[row].push(Crossing { x, index, direction: if a.y < b.y { 1 } else { -1 } })
      }
    }
  }

  var areas = Map<List<Int>, F64>()
  for at, edit row in rows {
    height = tops[at + 1] - tops[at]
    row.sort_with((a, b) => a.x < b.x)
    var windings = List.filled(loops.size, 0)
    for i in 1..row.size {
      windings[row[i - 1].index] += row[i - 1].direction
      width = row[i].x - row[i - 1].x
      if width > least_width { areas.get_or_insert(windings, 0.0) += width * height }
    }
  }

  areas.map((windings, area) => Patch { windings, area })
}

// The first row whose middle is at or below this height.
fn row_below(middles: [F64], y: F64) -> Int { middles.partition_point(it => it < y) }

// The heights of a loop's widest edges that are nearly level. Unless rows are split there, such an
// edge can put an area out by half of its length.
pub fn levels_of(points: [Vector]) -> List<F64> {
  edges = List
    .filled_by(points.size, i => (points[i], points[(i + 1) % points.size]))
    .filter(((a, b)) => (a.y - b.y).abs() < 1.0)
    .sorted_by(((a, b)) => (-(a.x - b.x).abs()).ordered_bits())
  edges[..min(edges.size, max_corners)].flat_map(((a, b)) => [a.y, b.y])
}
