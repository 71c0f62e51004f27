import test_tabs { BrowserTab, css }
import ./driver { click_at, drag_through, open_drawing, open_with, paths, press_corner }
import ./rules/helpers { square, story_of }
import ./rules/story { Story }

with test_tabs

// The playhead is halfway from A to B.
fn open_squares() -> BrowserTab {
  second = [square(500, 100, 200), square(500, 600, 200, tone: :soft)]
  tab = open_with(story_of([[square(100, 100, 200)], second, [square(100, 500, 200)]]))
  tab.type("Playhead", "78")
  tab
}

fn hint(tab: BrowserTab) -> Text { tab.texts(css(".hint p"))[0] }

fn pin_count(tab: BrowserTab) -> Int { tab.count(css("#frame .pin")) }

test "two clicks near corners pin them, and the outline then passes through the pin" {
  tab = open_squares()
  expect not paths(tab, "#frame")[1].contains("400 200")
  click_at(tab, "#icon-first", 115, 90)
  expect hint(tab) == "Now click the corner of B that it should meet."
  click_at(tab, "#icon-second", 720, 320)
  expect tab.attribute(css("#frame .pin"), "transform") == "translate(400 200) scale(1)"
  expect tab.attribute(css("#icon-second .pin"), "transform") == "translate(700 300) scale(1)"
  expect paths(tab, "#frame")[1].contains("400 200")
  tab.type("Playhead", "57")
  expect tab.attribute(css("#frame .pin"), "transform") == "translate(193.6 131.2) scale(1)"
  click_at(tab, "#icon-second", 700, 300)
  expect pin_count(tab) == 0
}

test "a pin can be made from either side, undone, and kept over a reload" {
  tab = open_squares()
  press_corner(tab, "B", 1, 2)
  press_corner(tab, "A", 1, 1)
  tab.click("Undo")
  expect pin_count(tab) == 0
  tab.click("Redo")
  tab.reload()
  expect tab.is_visible("A, outline 1, corner 1, pin 1")
    and tab.is_visible("B, outline 1, corner 2, pin 1")
  tab.click("Remove 1 pin")
  expect pin_count(tab) == 0
}

test "a pin that can't be kept is refused with the reason, and another corner can be tried" {
  tab = open_squares()
  for corner in [1, 3] {
    press_corner(tab, "A", 1, corner)
    press_corner(tab, "B", 1, corner)
  }

  press_corner(tab, "A", 1, 2)
  expect tab.count(css(".ruled-out")) == 5
  press_corner(tab, "B", 1, 4)
  expect hint(tab) == "That pin would cross the others, and turn the outline inside out."
  press_corner(tab, "B", 2, 1)
  expect hint(tab).starts_with("Those outlines have different tones.") and pin_count(tab) == 2
  press_corner(tab, "B", 1, 2)
  expect tab.texts(css("#icon-first .pin")) == ["1", "3", "2"]
}

test "half a pin is dropped by a second click or by Cancel, and doesn't carry into the next step" {
  tab = open_squares()
  press_corner(tab, "A", 1, 1)
  press_corner(tab, "A", 1, 1)
  expect hint(tab) == "Click a corner of A and one of B to pin them together."
  press_corner(tab, "A", 1, 1)
  tab.click("Cancel")
  press_corner(tab, "B", 1, 1)
  expect hint(tab) == "Now click the corner of A that it should meet."
  tab.type("Playhead", "200")
  press_corner(tab, "B", 1, 1)
  expect hint(tab) == "Now click the corner of C that it should meet." and tab.is_disabled("Undo")
}

// A White box shares the corner of the Bowl's rim, and is pinned there to the Scooter's left hub.
fn pin_box_on_rim() -> BrowserTab {
  tab = open_drawing(Story.sample())
  tab.click("Box")
  drag_through(tab, [(100, 500), (300, 700)])
  for target in ["White", "Match"] { tab.click(target) }
  click_at(tab, "#icon-second", 220, 700)
  click_at(tab, "#icon-first", 100, 500)
  expect tab.is_visible("Bowl, outline 6, corner 1, pin 1")
  tab
}

test "a click removes a pin where two outlines share its corner" {
  tab = pin_box_on_rim()
  click_at(tab, "#icon-first", 100, 500)
  expect pin_count(tab) == 0 and tab.count(css(".corner[aria-pressed=true]")) == 0
  tab.click("Undo")
  expect tab.is_visible("Bowl, outline 6, corner 1, pin 1")
}

test "a click on a pin finishes another, and then each click removes the one on top" {
  tab = pin_box_on_rim()
  click_at(tab, "#icon-second", 60, 620)
  click_at(tab, "#icon-first", 100, 500)

  // The last to be painted is on top.
  expect tab.texts(css("#icon-first .pin")) == ["2", "1"]
  click_at(tab, "#icon-first", 100, 500)
  expect pin_count(tab) == 1 and tab.is_visible("Bowl, outline 2, corner 1, pin 1")
  click_at(tab, "#icon-first", 100, 500)
  expect pin_count(tab) == 0
}

test "two quick clicks on the rim of two pins remove them both" {
  tab = pin_box_on_rim()
  click_at(tab, "#icon-second", 60, 620)
  click_at(tab, "#icon-first", 100, 500)
  tab.point_at(css("#icon-first"), 128.0, 500.0)
  tab.double_click(css("#icon-first"))
  expect pin_count(tab) == 0
}
