// Which outlines of two icons are kept from melting. Two such outlines are an *apart pair*.
//
// It works as a pin does. The story has a number on each of the two, which follows them through
// every edit. `kept_apart` matches those up for a step, and keeping_apart.stet edits them.
import ./icon { Icon }
import ./outline { Outline }
import ./pins { Pin, between }

// An apart pair, as the index of an outline in each of a step's icons. Neither has a partner there.
pub data Apart { from: Size, to: Size }

// Whether the pin would give either outline a partner.
pub fn Apart.clashes_with(self, pin: Pin) -> Bool {
  pin.from.outline == @from or pin.to.outline == @to
}

// Whether the icons have such outlines, and they carry the same number.
pub spec fn Apart.shares_a_number(self, first: Icon, second: Icon) -> Bool {
  a = first.outlines.get(@from) else return false
  b = second.outlines.get(@to) else return false
  any number in a.apart_numbers() { b.apart_numbers().has(number) }
}

// Pinned corners always meet, so a pair waits while either of its outlines is pinned. Only a
// story that was edited by hand can have both.
pub spec fn Apart.is_between(self, first: Icon, second: Icon) -> Bool {
  @shares_a_number(first, second) and every pin: Pin {
    if pin.is_between(first, second) { pin.from.outline != @from and pin.to.outline != @to }
  }
}

pub fn kept_apart(first: Icon, second: Icon) -> List<Apart> {
  claim every pair: Apart { result.has(pair) == pair.is_between(first, second) }

  var pairs = List<Apart>()
  for from, a in first.outlines {
    invariant every pair: Apart {
      pairs.has(pair) == (pair.from < from and pair.shares_a_number(first, second))
    }

    for to, b in second.outlines {
      invariant every pair: Apart {
        is_before = pair.from < from or (pair.from == from and pair.to < to)
        pairs.has(pair) == (is_before and pair.shares_a_number(first, second))
      }

      if have_a_number_in_common(a, b) { pairs.push(Apart { from, to }) }
    }
  }

  if pairs.is_empty() { return pairs }
  pins = between(first, second)
  pairs.filter(pair => not pins.any(pin => pair.clashes_with(pin)))
}

fn have_a_number_in_common(a: Outline, b: Outline) -> Bool {
  Set.of(a.apart_numbers()).has_any(Set.of(b.apart_numbers()))
}

// Whether one morph can keep both the pins and the apart pairs.
pub spec fn are_unpinned(apart: [Apart], pins: [Pin]) -> Bool {
  every pair in apart {
    every pin in pins { not pair.clashes_with(pin) }
  }
}
