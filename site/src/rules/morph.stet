// The whole change from one icon to the next. The claims on Morph are the page's main rules.
import ./apart { Apart, are_unpinned }
import ./geometry { Point, bounds }
import ./matching { Matching, Progress, complete }
import ./outline { Tone, Trace }
import ./pairing { partners }
import ./pins { Pin, Spot, all_fit, ties_on }
import ./ring { Ring, dot, grain }
import ./route { best_matching }
import ./scan { Scan, lists_twists }

// One outline's journey. `from` and `to` are its index in each icon. It has no `from` if it grows
// from nothing, and no `to` if it shrinks away. `twisted` has each stage at which it's twisted.
pub type Strand {
  pub readonly from: Size?,
  pub readonly to: Size?,
  pub readonly tone: Tone,
  pub readonly matching: Matching,
  pub readonly twisted: List<Progress>,
}
  claim lists_twists(@twisted, @matching)

fn Strand.new(from: Size?, to: Size?, tone: Tone, scan: Scan) -> Strand {
  Strand { from, to, tone, matching: scan.matching, twisted: scan.twisted }
}

// Whether it's twisted at either end, which only a change to that drawing can put right.
pub fn Strand.is_drawn_twisted(self) -> Bool { @twisted.has(0) or @twisted.has(complete) }

pub type Morph {
  pub readonly from: List<Trace>,
  pub readonly to: List<Trace>,
  pub readonly pins: List<Pin>,
  pub readonly apart: List<Apart>,
  pub readonly strands: List<Strand>,
}
  // Each strand begins and ends as a whole outline in its own tone, or else as a single point.
  claim every strand in @strands { strand.runs_between(@from, @to) }
  // No outline of either icon is left out, and none is there twice.
  claim every i in 0..@from.size { i < @strands.size and @strands[i].from == i }
  claim every i in @from.size..@strands.size { @strands[i].from is none }
  claim every j in 0..@to.size {
    any strand in @strands { strand.to == j }
  }
  claim every i, a in @strands {
    every k, b in @strands { i == k or a.to is none or a.to != b.to }
  }
  // Pinned corners meet.
  claim every pin in @pins {
    pin.from.is_in(@from)
      and pin.to.is_in(@to)
      and @strands[pin.from.outline].to == pin.to.outline
      and @strands[pin.from.outline].matching.joins(
        position(@from, pin.from),
        position(@to, pin.to),
      )
  }
  // An outline that's kept apart melts with no other.
  claim every pair in @apart {
    every strand in @strands {
      (strand.from != pair.from or strand.to is none)
        and (strand.to != pair.to or strand.from is none)
    }
  }

spec fn Strand.runs_between(self, from: [Trace], to: [Trace]) -> Bool {
  is_end(@matching.from, @tone, from, @from) and is_end(@matching.to, @tone, to, @to)
}

pub spec fn is_end(ring: Ring, tone: Tone, traces: [Trace], index: Size?) -> Bool {
  i = index else return ring.points.size == 1
  i < traces.size and ring == traces[i].ring and tone == traces[i].tone
}

pub fn position(traces: [Trace], spot: Spot) -> Point {
  require spot.is_in(traces)

  traces[spot.outline].ring.points[spot.index_in(traces)]
}

pub fn Morph.new(from: [Trace], to: [Trace], pins: [Pin], apart: [Apart]) -> Morph {
  proved require all_fit(from, to, pins) and are_unpinned(apart, pins)
  claim result.from == from and result.to == to and result.pins == pins and result.apart == apart

  chosen = partners(from, to, pins, apart)
  var strands = List<Strand>()
  for i, partner in chosen {
    invariant strands.size == i
    invariant every k, strand in strands {
      strand.from == k and strand.to == chosen[k] and strand.runs_between(from, to)
    }

    invariant every pin in pins {
      if pin.from.outline < i {
        strands[pin.from.outline].matching.joins(position(from, pin.from), position(to, pin.to))
      }
    }

    strands.push(if partner is some(j) { melt(from, to, pins, i, j) } else { shrink(from[i], i) })
  }

  spec leaving = strands
  for j, trace in to {
    invariant strands.size >= from.size and every k in 0..from.size { strands[k] == leaving[k] }
    invariant every k in from.size..strands.size {
      strands[k].from is none
        and strands[k].runs_between(from, to)
        and not chosen.has(strands[k].to)
        and strands[k].to is some(index)
        and index < j
    }

    invariant every done in 0..j {
      any strand in strands { strand.to == done }
    }

    invariant every i, a in strands {
      every k, b in strands { i == k or a.to is none or a.to != b.to }
    }

    if not chosen.has(j) { strands.push(grow(trace, j)) }
  }

  Morph { from, to, pins, apart, strands }
}

fn melt(from: [Trace], to: [Trace], pins: [Pin], i: Size, j: Size) -> Strand {
  proved require all_fit(from, to, pins) and i < from.size and j < to.size
  proved require from[i].tone == to[j].tone
  proved require every pin in pins {
    if pin.from.outline == i { pin.to.outline == j }
  }

  claim result.from == i and result.to == j and result.runs_between(from, to)
  claim every pin in pins {
    if pin.from.outline == i {
      result.matching.joins(position(from, pin.from), position(to, pin.to))
    }
  }

  scan = best_matching(from[i].ring, to[j].ring, ties_on(i, from, to, pins))
  Strand(i, j, from[i].tone, scan)
}

fn shrink(trace: Trace, index: Size) -> Strand {
  Strand(index, none, trace.tone, Scan(Matching(trace.ring, middle_of(trace), [], [])))
}

fn grow(trace: Trace, index: Size) -> Strand {
  Strand(none, index, trace.tone, Scan(Matching(middle_of(trace), trace.ring, [], [])))
}

fn middle_of(trace: Trace) -> Ring { dot(bounds(trace.ring.points).center()) }

// An outline with no partner is always a true copy of itself, whose size is in step with the
// progress. So it never pops or distorts, and at the far end there's nothing left of it.
pub proof fn shrinks_evenly(matching: Matching, progress: Progress, index: Int) {
  require matching.to.points.size == 1 and 0 <= index < matching.links.size

  spec middle = matching.to.points[0].times(grain)
  spec drawn = matching.from.at(matching.links[index].from)
  spec now = matching.points_at(progress)[index]
  claim now.x == middle.x * complete + (drawn.x - middle.x) * (complete - progress)
  claim now.y == middle.y * complete + (drawn.y - middle.y) * (complete - progress)
}

pub proof fn grows_evenly(matching: Matching, progress: Progress, index: Int) {
  require matching.from.points.size == 1 and 0 <= index < matching.links.size

  spec middle = matching.from.points[0].times(grain)
  spec drawn = matching.to.at(matching.links[index].to)
  spec now = matching.points_at(progress)[index]
  claim now.x == middle.x * complete + (drawn.x - middle.x) * progress
  claim now.y == middle.y * complete + (drawn.y - middle.y) * progress
}
