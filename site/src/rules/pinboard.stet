// Putting pins in a story, and taking them out.
import ./apart { Apart, kept_apart }
import ./icon { Icon }
import ./numbering { lowest_unused, tally }
import ./outline { Corner, Outline, PinNumber }
import ./pins {
  Conflict, Pin, Spot, all_fit, between, can_keep_pins, conflict, fewer_fit, fitting, is_pinned,
  pinned_corners,
}
import ./story { Keyframe, Story }

part proofs/pinboard

// Pins a corner of a step's first icon to one of its second, or fails with the Conflict.
// allow(slow-guard): There are at most eight keyframes.
pub fn add_pin(edit story: Story, step: Size, from: Spot, to: Spot) {
  claim if fails { story == old story }
  claim if succeeds {
    any pin: Pin {
      pin.from == from
        and pin.to == to
        and pin.is_between(story.keyframes[step].icon, story.keyframes[step + 1].icon)
    }
  }

  // It never gives a partner to an outline that's kept apart.
  claim every pair: Apart {
    if pair.is_between((old story).keyframes[step].icon, (old story).keyframes[step + 1].icon)
        and (pair.from == from.outline or pair.to == to.outline) {
      fails
    }
  }

  (first, second) = (story.keyframes[step].icon, story.keyframes[step + 1].icon)
  pin = Pin { number: unused_number(story), from, to }
  if kept_apart(first, second).any(pair => pair.clashes_with(pin)) { fail Conflict.kept_apart }
  if conflict(first.traces(), second.traces(), between(first, second), pin) is some(reason) {
    fail reason
  }

  story.keyframes[step].icon.outlines[from.outline].corners[from.corner].pins.push(pin.number)
  story.keyframes[step + 1].icon.outlines[to.outline].corners[to.corner].pins.push(pin.number)
}

// allow(slow-guard): There are at most eight keyframes.
pub fn remove_pins(edit story: Story, numbers: Set<PinNumber>) {
  claim differ_only_in_pins(story, old story)
  claim every i, keyframe in story.keyframes {
    has_lost(keyframe.icon, (old story).keyframes[i].icon, numbers)
  }

  if numbers.is_empty() { return }
  story.keyframes =
    story.keyframes.map(it => Keyframe { ..it, icon: without_pins(it.icon, numbers) })
}

fn without_pins(icon: Icon, numbers: Set<PinNumber>) -> Icon {
  claim are_drawn_alike(result, icon) and has_lost(result, icon, numbers)

  Icon { ..icon, outlines: icon.outlines.map(it => outline_without(it, numbers)) }
}

fn outline_without(outline: Outline, numbers: Set<PinNumber>) -> Outline {
  claim result.unpinned() == outline.unpinned()

  corners = outline.corners.map(it => Corner {
    ..it,
    pins: it.pins.filter(number => not numbers.has(number)),
  })

  Outline { ..outline, corners }
}

spec fn differ_only_in_pins(story: Story, other: Story) -> Bool {
  story.keyframes.size == other.keyframes.size and every i, keyframe in other.keyframes {
    icon = story.keyframes[i].icon
    story.keyframes[i] == Keyframe { ..keyframe, icon } and are_drawn_alike(icon, keyframe.icon)
  }
}

spec fn are_drawn_alike(icon: Icon, other: Icon) -> Bool {
  icon == Icon { ..other, outlines: icon.outlines }
    and icon.outlines.size == other.outlines.size
    and (every i, outline in icon.outlines { outline.unpinned() == other.outlines[i].unpinned() })
    and icon.traces() == other.traces()
}

// The icon has all the pins that it had before, apart from these.
spec fn has_lost(icon: Icon, before: Icon, numbers: Set<PinNumber>) -> Bool {
  every spot: Spot {
    every number: PinNumber {
      is_pinned(icon, spot, number) == (is_pinned(before, spot, number) and not numbers.has(number))
    }
  }
}

// Removes each pin that has lost one of its corners or can no longer be kept, and returns how many
// there were. A pin between icons that aren't neighbors stays, in case they're put together again.
pub fn remove_broken_pins(edit story: Story) -> Size {
  claim pins_fit(story)
  claim differ_only_in_pins(story, old story)

  // A pin only goes if it isn't on two corners, or its step's pins can't all be kept.
  claim every number: PinNumber {
    if is_sound(old story, number) {
      every i, keyframe in story.keyframes {
        every spot: Spot {
          is_pinned(keyframe.icon, spot, number)
            == is_pinned((old story).keyframes[i].icon, spot, number)
        }
      }
    }
  }

  loose = loose_numbers(story)
  remove_pins(edit story, loose)
  misfits = misfit_numbers(story)
  prove every number in misfits { is_in_a_clash(old story, number) } by {
    clash_was_there(story, old story, loose, number)
  }

  remove_pins(edit story, misfits)
  loose.size + misfits.size
}

// Whether each step's morph can keep every pin that its two icons share.
pub spec fn pins_fit(story: Story) -> Bool {
  every step in 0..story.step_count() {
    can_keep_pins(story.keyframes[step].icon, story.keyframes[step + 1].icon)
  }
}

spec fn is_sound(story: Story, number: PinNumber) -> Bool {
  numbers_in(story).count_of(number) == 2 and not is_in_a_clash(story, number)
}

spec fn is_in_a_clash(story: Story, number: PinNumber) -> Bool {
  any step in 0..story.step_count() {
    clashes(story.keyframes[step].icon, story.keyframes[step + 1].icon, number)
  }
}

spec fn clashes(first: Icon, second: Icon, number: PinNumber) -> Bool {
  not can_keep_pins(first, second)
    and any pin: Pin { pin.number == number and pin.is_between(first, second) }
}

// The numbers that aren't on exactly two corners.
fn loose_numbers(story: Story) -> Set<PinNumber> {
  claim every number in result { numbers_in(story).count_of(number) != 2 }

  ends = tally(numbers_in(story))
  Set.of(ends.keys().filter(number => ends.get(number) != 2))
}

// The numbers of the pins that have to go for the rest to fit.
fn misfit_numbers(story: Story) -> Set<PinNumber> {
  claim every step in 0..story.step_count() {
    fit_without(story.keyframes[step].icon, story.keyframes[step + 1].icon, result)
  }

  claim every number in result { is_in_a_clash(story, number) }

  var numbers = Set<PinNumber>()
  for step in 0..story.step_count() {
    add_misfits(edit numbers, story.keyframes[step].icon, story.keyframes[step + 1].icon)
  }

  numbers
}

fn add_misfits(edit numbers: Set<PinNumber>, first: Icon, second: Icon) {
  claim every number in old numbers { numbers.has(number) }
  claim every number in numbers { (old numbers).has(number) or clashes(first, second, number) }
  claim fit_without(first, second, numbers)

  (from, to, wanted) = (first.traces(), second.traces(), between(first, second))
  kept = fitting(from, to, wanted)
  for at, pin in wanted {
    invariant every done in wanted[..at] { kept.has(done) or numbers.has(done.number) }

    if not kept.has(pin) { numbers.add(pin.number) }
  }

  prove every rest: List<Pin> {
    if every pin in rest { kept.has(pin) } { all_fit(from, to, rest) }
  } by {
    fewer_fit(from, to, kept, rest)
  }
}

// A pin's number is listed once for each of its corners.
fn numbers_in(story: Story) -> List<PinNumber> {
  story.keyframes.flat_map(keyframe => pinned_corners(keyframe.icon).map(it => it.0))
}

// A new pin is numbered last if it can be, so that the labels on the others don't change.
fn unused_number(story: Story) -> PinNumber {
  used = numbers_in(story).map(it => Int(it))
  PinNumber.of((used.max() else 0) + 1) else lowest_unused(Set.of(used))
}
