// Lines up two runs of stops by dynamic time warping: each step moves on along one run or both, and
// a table finds the cheapest series of steps.
import ./survey { Stop }

// How much it's worth to send a corner to a corner, which keeps it crisp on the way.
const corner_reward = 0.25

// `anchors` are pairs of stops that should travel to each other, in order.
pub data Warp { anchors: List<(Stop, Stop)>, cost: F64 }

type Step = both | first | second

// The runs' first stops are the first anchor. Their last stops are matched too, but left for the
// next warp to list. The greater the `stiffness`, the more it matters that edges keep their
// direction and length, and the less it matters how far they go.
pub fn warp(from: [Stop], to: [Stop], stiffness: F64) -> Warp {
  width = to.size
  var costs = List.filled(from.size * width, F64.infinity())
  var steps = List.filled(from.size * width, Step.both)
  costs[0] = 0.0
  (from_legs, to_legs) = (legs(from), legs(to))
  for i, a in from_legs {
    for j, b in to_legs {
      cell = i * width + j
      travel = squared(from[i].x - to[j].x, from[i].y - to[j].y)
      if i > 0 and j > 0 {
        length = a.length + b.length
        strain = squared(a.x - b.x, a.y - b.y) / length
        reward = corner_reward * likeness(from[i], to[j])
        costs[cell] = costs[cell - width - 1] + travel * length + stiffness * strain - reward
      }

      if i > 0 and costs[cell - width] + (travel + stiffness) * a.length < costs[cell] {
        costs[cell] = costs[cell - width] + (travel + stiffness) * a.length
        steps[cell] = :first
      }

      if j > 0 and costs[cell - 1] + (travel + stiffness) * b.length < costs[cell] {
        costs[cell] = costs[cell - 1] + (travel + stiffness) * b.length
        steps[cell] = :second
      }
    }
  }

  Warp { anchors: anchors_along(steps, from, to), cost: costs[costs.size - 1] }
}

// The move that arrives at a stop.
data Leg { x: F64, y: F64, length: F64 }

fn legs(stops: [Stop]) -> List<Leg> {
  List.filled_by(stops.size, i => {
    before = stops[max(i - 1, 0)]
    (x, y) = (stops[i].x - before.x, stops[i].y - before.y)
    Leg { x, y, length: max(x.hypot(y), 1e-9) }
  })
}

fn squared(x: F64, y: F64) -> F64 { x * x + y * y }

// Follows the steps back from the end. While one run stands still, several stops are matched with
// one. Only the best of those pairs is kept, so that the rest spread out and don't pile up.
fn anchors_along(steps: [Step], from: [Stop], to: [Stop]) -> List<(Stop, Stop)> {
  var anchors = List<(Stop, Stop)>(), best: (Stop, Stop)? = none
  var i = from.size - 1, j = to.size - 1
  while i > 0 and j > 0 {
    is_clear_of_the_end = i < from.size - 1 and j < to.size - 1
    if is_clear_of_the_end
        and not (best is some((a, b)) and likeness(a, b) >= likeness(from[i], to[j])) {
      best = (from[i], to[j])
    }

    step = steps[i * to.size + j]
    if step == :both and best.take() is some(anchor) { anchors.push(anchor) }
    if step != :second { i -= 1 }
    if step != :first { j -= 1 }
  }

  anchors.push((from[0], to[0]))
  anchors.reversed()
}

// This is high for two corners that point the same way, and negative for a corner and a dent.
pub fn likeness(a: Stop, b: Stop) -> F64 {
  a.sharpness.clamp(-1.0, 1.0) * b.sharpness.clamp(-1.0, 1.0)
}
