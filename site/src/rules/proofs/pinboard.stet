part of pinboard

// Removing pins never makes a new clash.
proof fn clash_was_there(story: Story, before: Story, lost: Set<PinNumber>, number: PinNumber) {
  require differ_only_in_pins(story, before) and is_in_a_clash(story, number)
  require every i, keyframe in story.keyframes {
    has_lost(keyframe.icon, before.keyframes[i].icon, lost)
  }

  claim is_in_a_clash(before, number)
}

// The pins that the two icons share would all fit, if those with these numbers were gone.
spec fn fit_without(first: Icon, second: Icon, numbers: Set<PinNumber>) -> Bool {
  every rest: List<Pin> {
    if every pin in rest {
      pin.is_between(first, second) and not numbers.has(pin.number)
    } {
      all_fit(first.traces(), second.traces(), rest)
    }
  }
}
