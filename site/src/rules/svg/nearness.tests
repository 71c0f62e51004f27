// The plain way to tell whether an outline is near a loop: take points all along each, and look at
// every piece of the other.
import vectors { vec2 }
import ../circles { edges_of }
import ../outline { Outline }
import ./curve { Loop, Vector }

pub fn samples_of(curves: Loop) -> List<Vector> {
  curves.flat_map(curve => {
    count = if curve.form == :straight { 1 } else { 200 }
    List.filled_by(count, i => curve.at(F64(i) / F64(count)))
  })
}

// Both as it's drawn, and with true arcs.
pub fn is_within_3_units(outline: Outline, wanted: [Vector]) -> Bool {
  drawn = outline.trace().ring.points.map(it => vec2(F64(it.x), F64(it.y)))
  true_arcs = edges_of(outline).flat_map(edge => {
    count = if edge.bend == 0 { 1 } else { 100 }
    List.filled_by(count, i => edge.at(F64(i) / F64(count))).map(((x, y)) => vec2(x, y))
  })

  [drawn, true_arcs].all(it => stays_near(it, wanted) and stays_near(wanted, it))
}

// Both are closed.
fn stays_near(path: [Vector], other: [Vector]) -> Bool {
  var last_near = 0
  for i, start in path {
    end = path[(i + 1) % path.size]
    steps = ((end - start).length() / 2.0).to_int_clamped() + 1
    for step in 0..steps {
      point = start.mix(end, F64(step) / F64(steps))
      last_near = piece_near(point, other, last_near) else return false
    }
  }

  true
}

// It looks outward from `guess`, only to save time.
pub fn piece_near(point: Vector, path: [Vector], guess: Int = 0) -> Int? {
  for k in 0..=path.size {
    i = (guess + if k % 2 == 0 { k / 2 } else { -(k + 1) / 2 }).floor_mod(path.size)
    (a, b) = (path[i], path[(i + 1) % path.size])
    if (point - a).length() <= 3.0 { return i }
    is_alongside = (point - a).dot(b - a) > 0.0 and (point - b).dot(a - b) > 0.0
    if is_alongside and (b - a).cross(point - a).abs() <= 3.0 * (b - a).length() { return i }
  }

  none
}
