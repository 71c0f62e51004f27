// A matching that's been checked for twists at every stage, from the first to the last.
import ./crossings { is_twisted }
import ./geometry { bounds }
import ./matching { Matching, Progress, complete }

pub type Scan { pub readonly matching: Matching, pub readonly twisted: List<Progress> }
  claim lists_twists(@twisted, @matching)

pub spec fn lists_twists(twisted: [Progress], matching: Matching) -> Bool {
  every progress: Progress { twisted.has(progress) == is_twisted_at(matching, progress) }
}

pub spec fn is_twisted_at(matching: Matching, progress: Progress) -> Bool {
  collapse(matching) == progress or is_twisted(matching.points_at(progress))
}

pub fn Scan.new(matching: Matching) -> Scan {
  claim result.matching == matching

  stages = List<Progress>.filled_by(complete + 1, progress => progress)
  collapsed = collapse(matching)
  twisted = stages.filter(it => collapsed == it or is_twisted(matching.points_at(it)))
  Scan { matching, twisted }
}

// An outline can pass through itself all at once, by shrinking to a point and growing out the other
// side, and no one stage of that looks twisted. This finds the stage that's nearest to the point.
fn collapse(matching: Matching) -> Progress? {
  (first, last) = (size_at(matching, 0), size_at(matching, complete))
  if first == 0.0 or last == 0.0 { return none }
  change_per_stage = (first + last) / F64(complete)
  stage = (first / change_per_stage).round().to_int_clamped(0, complete)
  if size_at(matching, stage) < min(change_per_stage, min(first, last)) { stage } else { none }
}

fn size_at(matching: Matching, progress: Progress) -> F64 {
  bounds(matching.points_at(progress)).diagonal()
}
