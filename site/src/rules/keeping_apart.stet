// Putting apart pairs in a story, and taking them out, as pinboard.stet does for pins.
import ./apart { Apart }
import ./icon { Icon }
import ./numbering { lowest_unused, tally }
import ./outline { ApartNumbers, Outline, Tone }
import ./pins { Conflict, Pin, between }
import ./story { Keyframe, Story }

// Pinned corners always meet, so this fails if either outline has a pin in the step.
// allow(slow-guard): There are at most eight keyframes.
pub fn keep_apart(edit story: Story, step: Size, pair: Apart) {
  spec first = (old story).keyframes[step].icon
  spec second = (old story).keyframes[step + 1].icon
  claim fails == any pin: Pin { pin.is_between(first, second) and pair.clashes_with(pin) }
  claim if fails { story == old story } else { differ_only_in_apart_numbers(story, old story) }
  claim if succeeds {
    pair.is_between(story.keyframes[step].icon, story.keyframes[step + 1].icon)
  }

  pins = between(story.keyframes[step].icon, story.keyframes[step + 1].icon)
  if pins.any(pin => pair.clashes_with(pin)) { fail Conflict.pinned_together }
  number = lowest_unused(Set.of(apart_numbers_in(story).map(it => it.0)))
  add_number(edit story.keyframes[step].icon.outlines[pair.from], number)
  add_number(edit story.keyframes[step + 1].icon.outlines[pair.to], number)
}

// allow(slow-guard): There are at most eight keyframes.
pub fn let_melt(edit story: Story, step: Size, pair: Apart) {
  claim differ_only_in_apart_numbers(story, old story)
  claim not pair.is_between(story.keyframes[step].icon, story.keyframes[step + 1].icon)

  a = story.keyframes[step].icon.outlines[pair.from]
  b = story.keyframes[step + 1].icon.outlines[pair.to]
  shared = Set.of(a.apart_numbers()).intersection(Set.of(b.apart_numbers()))
  story.keyframes[step].icon.outlines[pair.from] = keeping(a, number => not shared.has(number))
  story.keyframes[step + 1].icon.outlines[pair.to] = keeping(b, number => not shared.has(number))
}

// Removes each number that isn't on two outlines of one tone, as when one of them has been deleted
// or has changed its tone. It makes no difference whether their icons are neighbors.
// allow(slow-guard): There are at most eight keyframes.
pub fn remove_broken_apart_pairs(edit story: Story) {
  claim differ_only_in_apart_numbers(story, old story)
  claim every i, keyframe in (old story).keyframes {
    every k, before in keyframe.icon.outlines {
      every number: Int {
        story.keyframes[i].icon.outlines[k].apart_numbers().has(number)
          == (before.apart_numbers().has(number)
            and apart_numbers_in(old story).count_of((number, before.tone)) == 2)
      }
    }
  }

  counts = tally(apart_numbers_in(story))
  story.keyframes = story.keyframes.map(keyframe => {
    outlines =
      keyframe.icon.outlines.map(it => keeping(it, number => counts.get((number, it.tone)) == 2))
    Keyframe { ..keyframe, icon: Icon { ..keyframe.icon, outlines } }
  })
}

// The timing, the drawings and the pins are all the same.
spec fn differ_only_in_apart_numbers(story: Story, other: Story) -> Bool {
  story.keyframes.size == other.keyframes.size and every i, keyframe in other.keyframes {
    outlines = story.keyframes[i].icon.outlines
    story.keyframes[i] == Keyframe { ..keyframe, icon: Icon { ..keyframe.icon, outlines } }
      and outlines.size == keyframe.icon.outlines.size
      and every k, outline in keyframe.icon.outlines {
        outlines[k] == Outline { ..outline, apart: outlines[k].apart }
      }
  }
}

fn add_number(edit outline: Outline, number: Int) {
  outline.apart = ApartNumbers.of(outline.apart_numbers() + [number])
}

fn keeping(outline: Outline, is_kept: fn(Int) -> Bool) -> Outline {
  Outline { ..outline, apart: ApartNumbers.of(outline.apart_numbers().filter(is_kept)) }
}

// A number is listed once for each of its outlines, with that outline's tone.
fn apart_numbers_in(story: Story) -> List<(Int, Tone)> {
  story.keyframes
    .flat_map(keyframe => keyframe.icon.outlines)
    .flat_map(outline => outline.apart_numbers().map(number => (number, outline.tone)))
}
