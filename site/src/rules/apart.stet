// Which outlines of two icons are kept from melting.
import ./icon { Icon }
import ./outline { Outline }
import ./pins { Pin, between }

// The index of an outline in each of a step's icons. Neither has a partner in that step.
pub data Apart { from: Size, to: Size }

// Whether the pin would give either outline a partner.
pub fn Apart.clashes_with(self, pin: Pin) -> Bool {
  pin.from.outline == @from or pin.to.outline == @to
}

// Whether the icons have such outlines, and they carry the same mark.
pub spec fn Apart.is_marked(self, first: Icon, second: Icon) -> Bool {
  a = first.outlines.get(@from) else return false
  b = second.outlines.get(@to) else return false
  any mark in a.marks() { b.marks().has(mark) }
}

// Pinned corners always meet, so a choice waits while either of its outlines is pinned. Only a
// story that was edited by hand can have both.
pub spec fn Apart.is_between(self, first: Icon, second: Icon) -> Bool {
  @is_marked(first, second) and every pin: Pin {
    if pin.is_between(first, second) { pin.from.outline != @from and pin.to.outline != @to }
  }
}

pub fn kept_apart(first: Icon, second: Icon) -> List<Apart> {
  claim every pair: Apart { result.has(pair) == pair.is_between(first, second) }

  var marked = List<Apart>()
  for from, a in first.outlines {
    invariant every pair: Apart {
      marked.has(pair) == (pair.from < from and pair.is_marked(first, second))
    }

    for to, b in second.outlines {
      invariant every pair: Apart {
        is_before = pair.from < from or (pair.from == from and pair.to < to)
        marked.has(pair) == (is_before and pair.is_marked(first, second))
      }

      if share_a_mark(a, b) { marked.push(Apart { from, to }) }
    }
  }

  if marked.is_empty() { return marked }
  pins = between(first, second)
  marked.filter(pair => not pins.any(pin => pair.clashes_with(pin)))
}

fn share_a_mark(a: Outline, b: Outline) -> Bool { Set.of(a.marks()).has_any(Set.of(b.marks())) }

// Whether one morph can keep both the pins and the choices.
pub spec fn are_unpinned(apart: [Apart], pins: [Pin]) -> Bool {
  every pair in apart {
    every pin in pins { not pair.clashes_with(pin) }
  }
}
