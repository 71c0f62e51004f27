import ./helpers { square, story_of }
import ./icon { Swatch }

type Edit = move(u8) | remove | add_twin | rename | recolor | redraw

// Each icon's rest is its own, and tells the test which is which. Otherwise they're often twins.
test "an icon is found again after any edit, and no other is taken for it" (
  looks: [Bool; 4],
  change: Edit,
  target: u8,
) {
  var story = story_of([[], [], [], []])
  for i, edit keyframe in story.keyframes {
    keyframe.icon = Story.blank().keyframes[if looks[i] { 0 } else { 1 }].icon
    keyframe.rest = i
  }

  var later = copy story
  at = Int(target) % 4
  match change {
    :move(tenths) => _ = later.move(at, Int(tenths) * 6)
    :remove => later.remove(at)
    :add_twin => _ = later.add(story.keyframes[at].icon)
    :rename => later.keyframes[at].icon.name = "Icon 2"
    :recolor => later.keyframes[at].icon.color = Swatch.ink.color
    :redraw => later.keyframes[at].icon.outlines.push(square(0, 0, 100))
  }

  for index in 0..4 {
    expect Bookmark { story, index }.find_in(later)
      == later.keyframes.find_where(it => it.rest == index)
  }
}

expect Bookmark { story: Story.sample(), index: 0 }.find_in(Story.blank()) is none
