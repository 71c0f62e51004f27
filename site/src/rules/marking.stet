// Making the choice to keep two outlines apart, and taking it back.
import ./apart { Apart }
import ./icon { Icon }
import ./outline { Marks, Outline, Tone }
import ./pins { Pin, between }
import ./story { Keyframe, Story }

pub data Pinned {}

// Pinned corners always meet, so this fails if either outline has a pin in the step.
// allow(slow-guard): There are at most eight keyframes.
pub fn keep_apart(edit story: Story, step: Size, pair: Apart) {
  spec first = (old story).keyframes[step].icon
  spec second = (old story).keyframes[step + 1].icon
  claim fails == any pin: Pin { pin.is_between(first, second) and pair.clashes_with(pin) }
  claim if fails { story == old story } else { differ_only_in_marks(story, old story) }
  claim if succeeds {
    pair.is_between(story.keyframes[step].icon, story.keyframes[step + 1].icon)
  }

  pins = between(story.keyframes[step].icon, story.keyframes[step + 1].icon)
  if pins.any(pin => pair.clashes_with(pin)) { fail Pinned {} }
  mark = unused_mark(story)
  add_mark(edit story.keyframes[step].icon.outlines[pair.from], mark)
  add_mark(edit story.keyframes[step + 1].icon.outlines[pair.to], mark)
}

// allow(slow-guard): There are at most eight keyframes.
pub fn let_melt(edit story: Story, step: Size, pair: Apart) {
  claim differ_only_in_marks(story, old story)
  claim not pair.is_between(story.keyframes[step].icon, story.keyframes[step + 1].icon)

  a = story.keyframes[step].icon.outlines[pair.from]
  b = story.keyframes[step + 1].icon.outlines[pair.to]
  shared = Set.of(a.marks()).intersection(Set.of(b.marks()))
  story.keyframes[step].icon.outlines[pair.from] = keeping(a, mark => not shared.has(mark))
  story.keyframes[step + 1].icon.outlines[pair.to] = keeping(b, mark => not shared.has(mark))
}

// Removes each mark that isn't on two outlines of one tone, as when one of them has been deleted or
// has changed its tone. It makes no difference whether their icons are neighbors.
// allow(slow-guard): There are at most eight keyframes.
pub fn remove_broken_marks(edit story: Story) {
  claim differ_only_in_marks(story, old story)
  claim every i, keyframe in (old story).keyframes {
    every k, before in keyframe.icon.outlines {
      every mark: Int {
        story.keyframes[i].icon.outlines[k].marks().has(mark)
          == (before.marks().has(mark) and marks_in(old story).count_of((mark, before.tone)) == 2)
      }
    }
  }

  counts = tally(marks_in(story))
  story.keyframes = story.keyframes.map(keyframe => {
    outlines =
      keyframe.icon.outlines.map(it => keeping(it, mark => counts.get((mark, it.tone)) == 2))
    Keyframe { ..keyframe, icon: Icon { ..keyframe.icon, outlines } }
  })
}

// The timing, the drawings and the pins are all the same.
spec fn differ_only_in_marks(story: Story, other: Story) -> Bool {
  story.keyframes.size == other.keyframes.size and every i, keyframe in other.keyframes {
    outlines = story.keyframes[i].icon.outlines
    story.keyframes[i] == Keyframe { ..keyframe, icon: Icon { ..keyframe.icon, outlines } }
      and outlines.size == keyframe.icon.outlines.size
      and every k, outline in keyframe.icon.outlines {
        outlines[k] == Outline { ..outline, apart: outlines[k].apart }
      }
  }
}

fn add_mark(edit outline: Outline, mark: Int) { outline.apart = Marks.of(outline.marks() + [mark]) }

fn keeping(outline: Outline, is_kept: fn(Int) -> Bool) -> Outline {
  Outline { ..outline, apart: Marks.of(outline.marks().filter(is_kept)) }
}

// A mark is listed once for each of its outlines, with that outline's tone.
fn marks_in(story: Story) -> List<(Int, Tone)> {
  story.keyframes
    .flat_map(keyframe => keyframe.icon.outlines)
    .flat_map(outline => outline.marks().map(mark => (mark, outline.tone)))
}

fn tally(marks: [(Int, Tone)]) -> Map<(Int, Tone), Int> {
  claim every it: (Int, Tone) { (result.get(it) else 0) == marks.count_of(it) }

  var counts = Map<(Int, Tone), Int>()
  for at, mark in marks {
    invariant every it: (Int, Tone) { (counts.get(it) else 0) == marks[..at].count_of(it) }

    counts.get_or_insert(mark, 0) += 1
  }

  counts
}

fn unused_mark(story: Story) -> Int {
  used = Set.of(marks_in(story).map(it => it.0))
  var mark = 1
  while used.has(mark) { mark += 1 }
  mark
}
