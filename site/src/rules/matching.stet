// A matching says where each point of one ring travels to on another. The search in route.stet only
// proposes one. The code here follows the proposal as far as the rules allow, so the rules hold
// whatever the search does.
import ./geometry { Point, blend }
import ./ring { Ring, grain }

// A morph's progress goes from 0 to this.
pub const complete = 500

// The points of a frame are magnified this many times, so that they're exact.
pub const magnification = grain * complete

pub type Progress = Int where 0 <= it <= complete

// One traveling point: its place on the first ring, and its place on the second.
pub data Link { from: Int, to: Int }

// A pin, as the index of a point in each ring.
pub data Tie { from: Int, to: Int }

// The links go once round both rings together. They never turn back, and they stop at every point
// of both rings, so each end of the morph is the whole ring with only some points added on its
// edges.
pub type Matching { pub readonly from: Ring, pub readonly to: Ring, pub readonly links: List<Link> }
  claim is_one_lap(@links, @from, @to)

spec fn is_one_lap(links: [Link], from: Ring, to: Ring) -> Bool {
  start = links.first() else return false
  last = links[links.size - 1]
  0 <= start.from < from.lap()
    and 0 <= start.to < to.lap()
    and (every link in links {
      start.from <= link.from <= start.from + from.lap()
        and start.to <= link.to <= start.to + to.lap()
    })
    and (every i in 1..links.size {
      is_step(links[i - 1].from, links[i].from) and is_step(links[i - 1].to, links[i].to)
    })
    and is_step(last.from, start.from + from.lap())
    and is_step(last.to, start.to + to.lap())
}

// A step stays on one edge, and doesn't go back along it.
pub spec fn is_step(place: Int, next: Int) -> Bool { place <= next <= (place / grain + 1) * grain }

// Whether pins come in the same order round both rings. Otherwise no lap could meet them all.
pub fn are_in_order(ties: [Tie]) -> Bool {
  claim result == every a in ties {
    every b in ties {
      every c in ties { go_round_alike(a, b, c) }
    }
  }

  first = ties.first() else return true
  ties.all(a => ties.all(b => {
    comes_before(a.from, b.from, first.from) == comes_before(a.to, b.to, first.to)
  }))
}

// Pins that share a point on one ring share one on the other, and any three are clockwise on both
// rings or on neither.
spec fn go_round_alike(a: Tie, b: Tie, c: Tie) -> Bool {
  (a.from == b.from) == (a.to == b.to)
    and are_clockwise(a.from, b.from, c.from) == are_clockwise(a.to, b.to, c.to)
}

spec fn are_clockwise(a: Int, b: Int, c: Int) -> Bool { a < b < c or b < c < a or c < a < b }

// Whether a walk round a ring from `start` gets to a before b.
fn comes_before(a: Int, b: Int, start: Int) -> Bool {
  if (a < start) == (b < start) { a < b } else { b < start }
}

// Where a lap that begins at the first pin meets this one.
pub fn place_of(tie: Tie, first: Tie, from: Ring, to: Ring) -> Link {
  Link {
    from: tie.from * grain + if tie.from < first.from { from.lap() } else { 0 },
    to: tie.to * grain + if tie.to < first.to { to.lap() } else { 0 },
  }
}

pub fn Link.is_past(self, other: Link) -> Bool { @from > other.from or @to > other.to }

// Whether one of the traveling points goes from the first of these points to the second.
pub spec fn Matching.joins(self, start: Point, end: Point) -> Bool {
  any link in @links {
    @from.at(link.from) == start.times(grain) and @to.at(link.to) == end.times(grain)
  }
}

pub fn Matching.new(from: Ring, to: Ring, ties: [Tie], route: [Link]) -> Matching {
  proved require are_in_order(ties)
  proved require every tie in ties {
    0 <= tie.from < from.points.size and 0 <= tie.to < to.points.size
  }

  claim result.from == from and result.to == to
  claim every tie in ties { result.joins(from.points[tie.from], to.points[tie.to]) }
  claim terminates

  pins = ties.map(tie => place_of(tie, ties[0], from, to))
  wanted = pins.first() else route.first() else Link { from: 0, to: 0 }
  start = Link { from: wanted.from.clamp(0, from.lap() - 1), to: wanted.to.clamp(0, to.lap() - 1) }
  end = Link { from: start.from + from.lap(), to: start.to + to.lap() }
  matching = Matching { from, to, links: walk(start, end, pins, route) }
  prove every i, tie in ties { matching.joins(from.points[tie.from], to.points[tie.to]) } by {
    link_joins(matching, pins[i], tie)
  }

  matching
}

// A link that's at a pin's two points, in either lap, is what makes them meet.
proof fn link_joins(matching: Matching, link: Link, tie: Tie) {
  spec from = matching.from
  spec to = matching.to

  require matching.links.has(link)
  require 0 <= tie.from < from.points.size and 0 <= tie.to < to.points.size
  require link.from == tie.from * grain or link.from == tie.from * grain + from.lap()
  require link.to == tie.to * grain or link.to == tie.to * grain + to.lap()

  claim matching.joins(from.points[tie.from], to.points[tie.to])
}

// Walks from `start` to just before `end`, as near to `route` as it can without missing anything.
fn walk(start: Link, end: Link, pins: [Link], route: [Link]) -> List<Link> {
  proved require 0 <= start.from < end.from and 0 <= start.to < end.to
  proved require every pin in pins {
    not start.is_past(pin) and not pin.is_past(end) and pin != end
  }

  proved require every a in pins {
    every b in pins { not (a.is_past(b) and b.is_past(a)) }
  }

  claim result.first() == start
  claim every pin in pins { result.has(pin) }
  claim every link in result { not start.is_past(link) and not link.is_past(end) }
  claim every i in 1..result.size {
    is_step(result[i - 1].from, result[i].from) and is_step(result[i - 1].to, result[i].to)
  }

  claim is_step(result[result.size - 1].from, end.from)
  claim is_step(result[result.size - 1].to, end.to)
  claim terminates

  var links = List<Link>(), here = start, followed = 0
  while here != end {
    // Each pin has been met or is still ahead, so none is ever skipped.
    invariant every pin in pins { links.has(pin) or not here.is_past(pin) }

    invariant if links.last() is some(last) {
      links[0] == start and is_step(last.from, here.from) and is_step(last.to, here.to)
    } else {
      here == start
    }

    decreases end.from - here.from + end.to - here.to

    links.push(here)
    while followed < route.size and not route[followed].is_past(here) { followed += 1 }
    limit = furthest_step(here, end, pins)
    wanted = route.get(followed) else limit
    step = Link {
      from: wanted.from.clamp(here.from, limit.from),
      to: wanted.to.clamp(here.to, limit.to),
    }

    here = if step == here { limit } else { step }
  }

  links
}

// How far one step can go without passing a point of either ring, a pin or the end.
fn furthest_step(here: Link, end: Link, pins: [Link]) -> Link {
  var goal = end
  for pin in pins {
    if pin.is_past(here) and not here.is_past(pin) and not pin.is_past(goal) { goal = pin }
  }

  Link {
    from: min(goal.from, (here.from / grain + 1) * grain),
    to: min(goal.to, (here.to / grain + 1) * grain),
  }
}

// The outline partway through the morph. Each point moves in a straight line, at a steady rate.
pub fn Matching.points_at(self, progress: Progress) -> List<Point> {
  claim result.size == @links.size
  claim every i, link in @links {
    if progress == 0 { result[i] == @from.at(link.from).times(complete) }
  }

  claim every i, link in @links {
    if progress == complete { result[i] == @to.at(link.to).times(complete) }
  }

  @links.map(link => blend(@from.at(link.from), @to.at(link.to), progress, complete))
}
