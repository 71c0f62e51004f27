import ./helpers { spot, square, story_of }

// Three squares, of which the first two are pinned at their first three corners.
fn pinned_story() -> Story {
  var story = story_of([[square(0, 0, 100)], [square(200, 0, 100)], [square(400, 0, 100)]])
  for corner in 0..3 { add_pin(edit story, 0, spot(0, corner), spot(0, corner)) }
  story
}

fn corners_pinned(story: Story, step: Size) -> List<(Size, Size)> {
  between(story.keyframes[step].icon, story.keyframes[step + 1].icon)
    .map(pin => (pin.from.corner, pin.to.corner))
}

test "a corner can have one pin to the icon before and another to the icon after" {
  var story = pinned_story()
  add_pin(edit story, 1, spot(0, 0), spot(0, 3))
  expect corners_pinned(story, 0) == [(0, 0), (1, 1), (2, 2)]
  expect corners_pinned(story, 1) == [(0, 3)]
  expect remove_broken_pins(edit story) == 0
}

test "a pin that's refused changes nothing" {
  var story = pinned_story()
  expect add_pin(edit story, 0, spot(0, 3), spot(0, 0)) fails Conflict.corner_taken
  expect story == pinned_story()
}

test "a pin follows its corner when another is put before it" {
  var story = pinned_story()
  story.keyframes[1].icon.outlines[0].corners.insert(1, Corner { x: 250, y: 0 })
  expect corners_pinned(story, 0) == [(0, 0), (1, 2), (2, 3)]
}

test "a pin goes when either of its corners does" {
  var story = pinned_story()
  _ = story.keyframes[1].icon.outlines[0].corners.remove(0)
  expect remove_broken_pins(edit story) == 1
  expect numbers_in(story) == [2, 3, 2, 3]
}

test "mirroring an outline breaks the pin that would now turn it inside out" {
  var story = pinned_story()
  for edit corner in story.keyframes[1].icon.outlines[0].corners { corner.x = 960 - corner.x }
  expect remove_broken_pins(edit story) == 1
  expect corners_pinned(story, 0) == [(0, 0), (1, 1)]
}

test "pins wait while their icons are apart, and work in either order" {
  var story = pinned_story()
  _ = story.move(2, 60)
  expect remove_broken_pins(edit story) == 0
  expect corners_pinned(story, 0) == [] and corners_pinned(story, 1) == []
  _ = story.move(0, 300)
  expect corners_pinned(story, 1) == [(0, 0), (1, 1), (2, 2)]
}

test "there's still a number for a pin once the highest has been used" {
  var story = pinned_story()
  story.keyframes[2].icon.outlines[0].corners[0].pins.push(9999)
  expect unused_number(story) == 4
}
