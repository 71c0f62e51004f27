// A matching that's been checked for twists at every stage, from the first to the last.
import ./crossings { is_twisted }
import ./matching { Matching, Progress, complete }

pub type Scan { pub readonly matching: Matching, pub readonly twisted: List<Progress> }
  claim lists_twists(@twisted, @matching)

pub spec fn lists_twists(twisted: [Progress], matching: Matching) -> Bool {
  every progress: Progress { twisted.has(progress) == is_twisted_at(matching, progress) }
}

pub fn is_twisted_at(matching: Matching, progress: Progress) -> Bool {
  is_twisted(matching.points_at(progress))
}

pub fn Scan.new(matching: Matching) -> Scan {
  claim result.matching == matching

  stages = List<Progress>.filled_by(complete + 1, progress => progress)
  Scan { matching, twisted: stages.filter(progress => is_twisted_at(matching, progress)) }
}
