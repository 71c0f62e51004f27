import ./helpers { polygon, spot, square, story_of }
import ./pinboard { add_pin, remove_broken_pins }
import ./pins { between }

// Pins the listed corners of A's last outline to the same corners of a square, and then redraws A.
// Gives the corner that each remaining pin is on.
fn pins_after(before: List<Outline>, corners: [Size], after: List<Outline>) -> List<Spot> {
  var story = story_of([before, [square(0, 0, 50)]])
  for corner in corners {
    add_pin(edit story, 0, spot(before.size - 1, corner), spot(0, corner))
  }

  icon = story.keyframes[0].icon
  story.keyframes[0].icon = redrawn(icon, Icon { ..icon, outlines: after })
  removed = remove_broken_pins(edit story)
  left = between(story.keyframes[0].icon, story.keyframes[1].icon).map(it => it.from)
  expect removed + left.size == corners.size
  left
}

test "a pin goes to the corner in the same place and tone, whichever that is" {
  before: List<Outline> = [square(100, 100, 100)]
  triangle = polygon([(200, 200), (201, 100), (100, 100)])
  expect pins_after(before, [0, 1, 2], [square(100, 100, 100, tone: :soft), triangle])
    == [spot(1, 2), spot(1, 0)]
  expect pins_after(before, [0, 1, 2], [square(100, 100, 100, tone: :front)]) == []
}

test "a pin goes if its corner is there but it no longer fits" {
  apart: List<Outline> = [square(100, 100, 20), square(180, 180, 20)]
  expect pins_after([square(100, 100, 100)], [0, 2], apart) == [spot(0, 0)]
}

test "where outlines touch or lie on each other, pins stay with their own" {
  (upper, lower) = (square(100, 100, 100), square(200, 200, 100))
  expect pins_after([upper, lower], [0, 2], [upper, lower]) == [spot(1, 0), spot(1, 2)]
  expect pins_after([lower], [0], [upper, lower]) == [spot(1, 0)]
  expect pins_after([lower, lower], [0, 2], [lower, lower]) == [spot(1, 0), spot(1, 2)]
}

test "where an outline passes one place twice, a pin stays on its own corner" {
  pinched = polygon([(50, 50), (0, 0), (100, 0), (50, 50), (100, 100), (0, 100)])
  expect pins_after([pinched], [0, 3], [pinched]) == [spot(0, 0), spot(0, 3)]
}
