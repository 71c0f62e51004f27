import json
import test_tabs { BrowserTab, css }
import ./driver { click_at, drag_through, hold_through, open_drawing, paths }
import ./rules/helpers { square, story_of }

with test_tabs

const untouched = "M200 200L600 200L600 600L200 600Z"

// The square is selected.
fn open_square() -> BrowserTab {
  tab = open_drawing(story_of([[square(200, 200, 400)], []]))
  click_at(tab, "#board", 400, 400)
  tab
}

test "a corner is dragged to the grid, as one step that the morph then starts from" {
  tab = open_square()
  expect tab.is_disabled("Undo")
  drag_through(tab, [(603, 198), (650, 150), (704, 97)])
  expect paths(tab, "#board") == ["M200 200L700 100L600 600L200 600Z"]
  expect paths(tab, ".preview") == paths(tab, "#board")
  tab.click("Undo")
  expect paths(tab, "#board") == [untouched] and tab.is_disabled("Undo")
}

test "an outline is moved by its body, resized by its handle, and nudged by the arrow keys" {
  tab = open_square()
  drag_through(tab, [(400, 400), (300, 440)])
  expect paths(tab, "#board") == ["M100 240L500 240L500 640L100 640Z"]
  drag_through(tab, [(536, 676), (336, 476)])
  tab.press("right")
  expect paths(tab, "#board") == ["M120 240L320 240L320 440L120 440Z"]
}

test "an edge's dot bends it when it's dragged, and adds a corner when it's clicked" {
  tab = open_square()
  click_at(tab, "#board", 600, 400)
  expect paths(tab, "#board") == ["M200 200L600 200L600 400L600 600L200 600Z"]
  drag_through(tab, [(400, 600), (400, 900)])
  expect paths(tab, "#board")[0].contains("L400 800L")
}

test "a press picks the outline that's in front, though it was drawn first" {
  tab = open_drawing(story_of([[square(300, 300, 100, tone: :white), square(200, 200, 400)], []]))
  drag_through(tab, [(350, 350), (450, 350)])
  expect paths(tab, "#board") == [untouched, "M400 300L500 300L500 400L400 400Z"]
}

test "a drag that's interrupted changes nothing" {
  tab = open_square()
  tab.finger_down(css("#board"), 400.0, 400.0)
  tab.finger_move(css("#board"), 500.0, 400.0)
  expect paths(tab, "#board") == ["M300 200L700 200L700 600L300 600Z"]
  tab.cancel_touch()
  expect paths(tab, "#board") == [untouched] and tab.is_disabled("Undo")
}

test "a second finger doesn't disturb the first" {
  tab = open_square()
  tab.finger_down(css("#board"), 400.0, 400.0)
  tab.finger_down(css("#board"), 800.0, 800.0, finger: 2)
  tab.finger_move(css("#board"), 900.0, 900.0, finger: 2)
  tab.finger_up(finger: 2)
  tab.finger_move(css("#board"), 500.0, 400.0)
  tab.finger_up()
  expect paths(tab, "#board") == ["M300 200L700 200L700 600L300 600Z"]
}

test "a drag ends if another tab replaces the icon under it" {
  tab = open_square()
  hold_through(tab, [(600, 600), (700, 700)])
  tab.store(:unsent, "story", json.encode(story_of([[square(0, 0, 40)], []])))
  tab.pointer_up()
  expect paths(tab, "#board") == ["M0 0L40 0L40 40L0 40Z"]
}

test "a drag ends if its screen is left before it's let go" {
  tab = open_square()
  hold_through(tab, [(400, 400), (500, 500)])
  tab.press("m")
  tab.pointer_up()
  tab.press("d")
  tab.point_at(css("#board"), 700.0, 700.0)
  expect paths(tab, "#board") == [untouched]
}

test "the icon before this one shows through" {
  tab = open_drawing(story_of([[square(200, 200, 400)], [], [square(0, 0, 40)]]))
  expect tab.count(css(".neighbor")) == 0
  tab.click("B at 2.00 s")
  expect tab.attribute(css(".neighbor"), "d") == untouched
}
