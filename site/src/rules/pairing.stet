// Chooses which outline of one icon melts into which outline of the next.
import ./apart { Apart, are_unpinned }
import ./geometry { Point, bounds, distance }
import ./outline { Trace }
import ./pins { Pin, all_fit }

// A pair is worth far more than any travel costs, so as many outlines are paired as can be.
const worth_of_a_pair = 1e9

// Shape counts for little, so that it only decides between outlines of much the same size and
// place.
const shape_weight = 0.1
const shape_samples = 12

// For each outline of the first icon, the index of its partner in the second, if it has one.
pub fn partners(from: [Trace], to: [Trace], pins: [Pin], apart: [Apart]) -> List<Size?> {
  proved require all_fit(from, to, pins) and are_unpinned(apart, pins)
  claim result.size == from.size
  claim every pin in pins { result[pin.from.outline] == pin.to.outline }
  claim are_sound(result, from, to) and leaves_out(result, apart)

  var chosen = List<Size?>.filled(from.size, none)
  for at, pin in pins {
    invariant chosen.size == from.size
    invariant every done in pins[..at] { chosen[done.from.outline] == done.to.outline }
    invariant every i, partner in chosen {
      if partner is some(j) {
        any other in pins { other.from.outline == i and other.to.outline == j }
      }
    }

    chosen[pin.from.outline] = pin.to.outline
  }

  for (i, j) in best_pairs(worths(from, to, apart, chosen), to.size) {
    invariant chosen.size == from.size and are_sound(chosen, from, to) and leaves_out(chosen, apart)
    invariant every pin in pins { chosen[pin.from.outline] == pin.to.outline }

    if can_pair(from, to, apart, chosen, i, j) { chosen[i] = j }
  }

  chosen
}

// Partners have the same tone, and no outline has two.
pub spec fn are_sound(chosen: [Size?], from: [Trace], to: [Trace]) -> Bool {
  every i, partner in chosen {
    if partner is some(j) {
      j < to.size
        and from[i].tone == to[j].tone
        and every k, other in chosen { k == i or other != j }
    }
  }
}

// No outline that's kept apart has any partner.
pub spec fn leaves_out(chosen: [Size?], apart: [Apart]) -> Bool {
  every i, partner in chosen {
    if partner is some(j) {
      every pair in apart { pair.from != i and pair.to != j }
    }
  }
}

fn can_pair(from: [Trace], to: [Trace], apart: [Apart], chosen: [Size?], i: Size, j: Size) -> Bool {
  is_free = chosen[i] is none and not chosen.has(j)
  from[i].tone == to[j].tone and is_free and not apart.any(it => it.from == i or it.to == j)
}

// What each pair that's still open would be worth.
fn worths(from: [Trace], to: [Trace], apart: [Apart], chosen: [Size?]) -> List<List<F64?>> {
  List.filled_by(from.size, i => List.filled_by(to.size, j => {
    if can_pair(from, to, apart, chosen, i, j) { some(worth(from[i], to[j])) } else { none }
  }))
}

// A pair saves the travel of one outline shrinking and the other growing, which is most when both
// are large, and costs the travel between them. Size counts double, since the eye follows an icon's
// main shape.
fn worth(a: Trace, b: Trace) -> F64 {
  (from, to) = (bounds(a.ring.points), bounds(b.ring.points))
  apart = distance(from.center(), to.center())
  reshaping =
    (mismatch(a.ring.points, b.ring.points) + mismatch(b.ring.points, a.ring.points)) / 2.0
  worth_of_a_pair + 2.0 * from.diagonal() * to.diagonal() - apart * apart - shape_weight * reshaping
}

// With one outline centered on the other, this is the mean square of the distance from some of its
// points to the nearest of the other's.
fn mismatch(points: [Point], others: [Point]) -> F64 {
  (start, end) = (bounds(points).center(), bounds(others).center())
  var total = 0
  for sample in 0..shape_samples {
    point = points[sample * points.size / shape_samples]
    (x, y) = (point.x + end.x - start.x, point.y + end.y - start.y)
    total += others.map(it => (it.x - x) * (it.x - x) + (it.y - y) * (it.y - y)).min()
      else panic("a ring has a point")
  }

  F64(total) / F64(shape_samples)
}

// The pairs of a row and a column whose worths add up to the most, using none of either twice. An
// icon has so few outlines that there can be an entry for every set of columns.
fn best_pairs(rows: [List<F64?>], columns: Size) -> List<(Size, Size)> {
  // `best[i][taken]` is the most that rows from i on can add, once the columns in `taken` are gone.
  var best = List.filled(rows.size + 1, List.filled(1 << columns, 0.0))
  for i in reverse 0..rows.size {
    best[i] = List.filled_by(1 << columns, taken => best_column(rows[i], best[i + 1], taken).1)
  }

  var pairs = List<(Size, Size)>(), taken = 0
  for i, row in rows {
    j = best_column(row, best[i + 1], taken).0 else continue
    pairs.push((i, j))
    taken |= 1 << j
  }

  pairs
}

fn best_column(row: [F64?], rest: [F64], taken: Int) -> (Size?, F64) {
  var best: (Size?, F64) = (none, rest[taken])
  for j, cell in row {
    if (taken & (1 << j)) != 0 { continue }
    total = (cell else continue) + rest[taken | (1 << j)]
    if total > best.1 { best = (j, total) }
  }

  best
}
