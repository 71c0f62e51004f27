import test_tabs { BrowserTab, css }
import ./driver {
  click_at, drag_through, hold_through, open_drawing, paths, peak, points_of, store,
}
import ./rules/helpers { point, polygon, square, story_of }

with test_tabs

const untouched = "M200 200L600 200L600 600L200 600Z"

// The square is selected.
fn open_square() -> BrowserTab {
  tab = open_drawing(story_of([[square(200, 200, 400)], []]))
  click_at(tab, "#board", 400, 400)
  tab
}

test "a corner is dragged to the grid, as one step that the morph then starts from" {
  tab = open_square()
  expect tab.is_disabled("Undo")
  drag_through(tab, [(603, 198), (650, 150), (704, 97)])
  expect paths(tab, "#board") == ["M200 200L700 100L600 600L200 600Z"]
  expect paths(tab, ".preview") == paths(tab, "#board")
  tab.click("Undo")
  expect paths(tab, "#board") == [untouched] and tab.is_disabled("Undo")
}

test "an outline is moved by its body, resized by its handle, and nudged by the arrow keys" {
  tab = open_square()
  drag_through(tab, [(400, 400), (300, 440)])
  expect paths(tab, "#board") == ["M100 240L500 240L500 640L100 640Z"]
  drag_through(tab, [(536, 676), (336, 476)])
  tab.press("right")
  expect paths(tab, "#board") == ["M120 240L320 240L320 440L120 440Z"]
}

test "an edge's dot bends it when it's dragged, and adds a corner when it's clicked" {
  tab = open_square()
  click_at(tab, "#board", 600, 400)
  expect paths(tab, "#board") == ["M200 200L600 200L600 400L600 600L200 600Z"]
  drag_through(tab, [(400, 600), (400, 900)])
  expect paths(tab, "#board")[0].contains("L400 800L")
}

// A box that's 500 by 300, and is selected. The middle of its top edge is at x = 450.
fn open_box(top: Int) -> BrowserTab {
  box = polygon([(200, top), (700, top), (700, top + 300), (200, top + 300)])
  tab = open_drawing(story_of([[box], []]))
  tab.click("Outline 1")
  tab
}

test "bending stops where the arc touches the edge of the board, by pointer or key" {
  tab = open_box(100)
  drag_through(tab, [(450, 100), (450, 0)])
  expect peak(tab, "#board") == [point(450, 0)]
  touching = paths(tab, "#board")
  for key in ["]", "o", "o"] { tab.press(key) }
  expect paths(tab, "#board") == touching
  tab.click("Undo")
  expect tab.is_disabled("Undo")
}

fn open_dome() -> BrowserTab {
  tab = open_box(300)
  drag_through(tab, [(450, 300), (450, 50)])
  expect peak(tab, "#board") == [point(450, 50)]
  tab
}

test "a dome that's dragged near the edge gets shallower, and keeps that shape" {
  tab = open_dome()
  drag_through(tab, [(200, 300), (200, 100)])
  drag_through(tab, [(700, 300), (700, 100)])
  expect peak(tab, "#board") == [point(450, 0)]
  drag_through(tab, [(450, 400), (450, 600)])
  expect peak(tab, "#board") == [point(450, 200)]
  tab.click("Undo")
  click_at(tab, "#board", 450, 0)
  expect tab.attribute(css(".corner.chosen"), "cx") == "450"
  expect tab.attribute(css(".corner.chosen"), "cy") == "0"

  // The arc's circle has its center at (450, 362.5).
  for it in points_of(tab, "#board").filter(it => it.y < 600) {
    expect F64(it.x - 450).hypot(F64(it.y) - 362.5).is_near(362.5, 1.0)
  }
}

test "an arc regains its curve within the same drag, or at Undo, and not otherwise" {
  tab = open_dome()
  dome = paths(tab, "#board")
  hold_through(tab, [(200, 300), (200, 100)])
  expect peak(tab, "#board").size == 1
  tab.point_at(css("#board"), 200.0, 300.0)
  tab.pointer_up()
  expect paths(tab, "#board") == dome
  drag_through(tab, [(200, 300), (200, 100)])
  drag_through(tab, [(200, 100), (200, 300)])
  expect F64(peak(tab, "#board")[0].y).is_near(120.5, 0.5)
  for _ in 0..2 { tab.click("Undo") }
  expect paths(tab, "#board") == dome
}

test "a press picks the outline that's in front, though it was drawn first" {
  tab = open_drawing(story_of([[square(300, 300, 100, tone: :white), square(200, 200, 400)], []]))
  drag_through(tab, [(350, 350), (450, 350)])
  expect paths(tab, "#board") == [untouched, "M400 300L500 300L500 400L400 400Z"]
}

test "a drag that's interrupted changes nothing" {
  tab = open_square()
  hold_through(tab, [(400, 400), (500, 400)], by: :finger)
  expect paths(tab, "#board") == ["M300 200L700 200L700 600L300 600Z"]
  tab.cancel_touch()
  expect paths(tab, "#board") == [untouched] and tab.is_disabled("Undo")
}

test "a second finger doesn't disturb the first" {
  tab = open_square()
  tab.finger_down(css("#board"), 400.0, 400.0)
  tab.finger_down(css("#board"), 800.0, 800.0, finger: 2)
  tab.finger_move(css("#board"), 900.0, 900.0, finger: 2)
  tab.finger_up(finger: 2)
  tab.finger_move(css("#board"), 500.0, 400.0)
  tab.finger_up()
  expect paths(tab, "#board") == ["M300 200L700 200L700 600L300 600Z"]
}

test "a drag ends if another tab replaces the icon under it" {
  tab = open_square()
  hold_through(tab, [(600, 600), (700, 700)])
  store(tab, story_of([[square(0, 0, 40)], []]))
  tab.pointer_up()
  expect paths(tab, "#board") == ["M0 0L40 0L40 40L0 40Z"]
}

test "a drag ends if its screen is left before it's let go" {
  tab = open_square()
  hold_through(tab, [(400, 400), (500, 500)])
  tab.press("m")
  tab.pointer_up()
  tab.press("d")
  tab.point_at(css("#board"), 700.0, 700.0)
  expect paths(tab, "#board") == [untouched]
}

test "the icon before this one shows through" {
  tab = open_drawing(story_of([[square(200, 200, 400)], [], [square(0, 0, 40)]]))
  expect tab.count(css(".neighbor")) == 0
  tab.click("B at 2.00 s")
  expect tab.attribute(css(".neighbor"), "d") == untouched
}
