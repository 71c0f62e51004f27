// How some loops overlap, found by looking along the middle of each row of the board.
import ../geometry { board_size }
import ./curve { Vector }

// Two loops that share a curve may be flattened differently, which leaves gaps this narrow.
const least_width = 0.25

// All of the board that the loops wind round in the same way. `windings` has a count for each loop.
pub data Patch { windings: List<Int>, area: F64 }

pub fn Patch.is_in(self, index: Int) -> Bool { @windings[index] != 0 }

data Crossing { x: F64, index: Int, direction: Int }

pub fn patches_of(loops: [List<Vector>]) -> List<Patch> {
  var rows = List.filled(board_size, List<Crossing>())
  for index, points in loops {
    for i, a in points {
      b = points[(i + 1) % points.size]
      for row in row_below(min(a.y, b.y))..row_below(max(a.y, b.y)) {
        x = a.x + (b.x - a.x) * (F64(row) + 0.5 - a.y) / (b.y - a.y)
        rows[row].push(Crossing { x, index, direction: if a.y < b.y { 1 } else { -1 } })
      }
    }
  }

  var areas = Map<List<Int>, F64>()
  for edit row in rows {
    row.sort_with((a, b) => a.x < b.x)
    var windings = List.filled(loops.size, 0)
    for i in 1..row.size {
      windings[row[i - 1].index] += row[i - 1].direction
      width = row[i].x - row[i - 1].x
      if width > least_width { areas.get_or_insert(windings, 0.0) += width }
    }
  }

  areas.map((windings, area) => Patch { windings, area })
}

// The first row whose middle is at or below this height.
fn row_below(y: F64) -> Int { (y - 0.5).ceil().to_int_clamped(0, board_size) }
