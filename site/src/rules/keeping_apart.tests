import ./apart { kept_apart }
import ./helpers { spot, square, story_of }
import ./pinboard { add_pin }

fn two_squares() -> List<Outline> { [square(100, 100, 300), square(500, 500, 300)] }

fn three_icons() -> Story { story_of(List.filled(3, two_squares())) }

const firsts = Apart { from: 0, to: 0 }

fn apart_at(story: Story, step: Size) -> List<Apart> {
  kept_apart(story.keyframes[step].icon, story.keyframes[step + 1].icon)
}

test "an outline has an apart pair in each step, and taking both back leaves the story as it was" {
  var story = three_icons()
  for step in 0..2 { keep_apart(edit story, step, firsts) }
  let_melt(edit story, 0, firsts)
  expect apart_at(story, 0) == [] and apart_at(story, 1) == [firsts]
  let_melt(edit story, 1, firsts)
  expect story == three_icons()
}

test "pinned outlines can't be kept apart, except in another step" {
  var story = three_icons()
  add_pin(edit story, 0, spot(0, 0), spot(0, 0))
  pinned = copy story
  expect keep_apart(edit story, 0, firsts) fails Conflict.pinned_together
  expect story == pinned
  expect keep_apart(edit story, 1, firsts) succeeds
}

test "an outline that's kept apart can't be pinned to any other, except in another step" {
  (from, to) = each((0, 0), (0, 1), (1, 0))
  var story = three_icons()
  keep_apart(edit story, 0, firsts)
  expect add_pin(edit story, 0, spot(from, 0), spot(to, 0)) fails Conflict.kept_apart
  expect add_pin(edit story, 0, spot(1, 0), spot(1, 0)) succeeds
  expect add_pin(edit story, 1, spot(from, 0), spot(to, 0)) succeeds
}

test "an apart pair that's waiting goes if a tone changes, and doesn't come back with the tone" {
  var story = three_icons()
  keep_apart(edit story, 0, firsts)
  _ = story.move(2, 60)
  remove_broken_apart_pairs(edit story)
  expect apart_numbers_in(story).size == 2
  story.keyframes[each(0, 2)].icon.outlines[0].tone = :soft
  remove_broken_apart_pairs(edit story)
  expect apart_numbers_in(story) == []
}
