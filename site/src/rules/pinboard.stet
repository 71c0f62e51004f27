// Putting pins in a story, and taking them out.
import ./outline { PinNumber }
import ./pins { Pin, Spot, between, conflict, fitting, pinned_corners }
import ./story { Story }

// Pins a corner of a step's first icon to one of its second, or fails with the Conflict.
// allow(slow-guard): There are at most eight keyframes.
pub fn add_pin(edit story: Story, step: Size, from: Spot, to: Spot) {
  (first, second) = (story.keyframes[step].icon, story.keyframes[step + 1].icon)
  pin = Pin { number: unused_number(story), from, to }
  if conflict(first.traces(), second.traces(), between(first, second), pin) is some(reason) {
    fail reason
  }

  story.keyframes[step].icon.outlines[from.outline].corners[from.corner].pins.push(pin.number)
  story.keyframes[step + 1].icon.outlines[to.outline].corners[to.corner].pins.push(pin.number)
}

pub fn remove_pins(edit story: Story, numbers: Set<PinNumber>) {
  for index in 0..story.keyframes.size {
    for edit outline in story.keyframes[index].icon.outlines {
      for edit corner in outline.corners { corner.pins.retain(number => not numbers.has(number)) }
    }
  }
}

// Removes each pin that has lost one of its corners or can no longer be kept, and returns how many
// there were. A pin between icons that aren't neighbors stays, in case they're put together again.
pub fn remove_broken_pins(edit story: Story) -> Size {
  var ends = Map<PinNumber, Int>()
  for number in numbers_in(story) { ends.get_or_insert(number, 0) += 1 }
  var broken = Set.of(ends.keys().filter(number => ends.get(number) != 2))
  remove_pins(edit story, broken)
  for step in 0..story.step_count() {
    (first, second) = (story.keyframes[step].icon, story.keyframes[step + 1].icon)
    wanted = between(first, second)
    kept = fitting(first.traces(), second.traces(), wanted)
    for pin in wanted {
      if not kept.has(pin) { broken.add(pin.number) }
    }
  }

  remove_pins(edit story, broken)
  broken.size
}

// A pin's number is listed once for each of its corners.
fn numbers_in(story: Story) -> List<PinNumber> {
  story.keyframes.flat_map(keyframe => pinned_corners(keyframe.icon).map(it => it.0))
}

// A new pin is numbered last if it can be, so that the labels on the others don't change.
fn unused_number(story: Story) -> PinNumber {
  used = Set.of(numbers_in(story))
  if PinNumber.of((used.keys().max() else 0) + 1) is some(next) { return next }
  var number = 1
  while used.has(number) { number += 1 }
  number
}
