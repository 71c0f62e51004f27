import test_tabs { css, open_tab }
import ./driver {
  drag_through, hold_through, open_drawing, paths, place_corners, triangle, triangle_path,
}
import ./rules/helpers { square, story_of }

with test_tabs

test "an outline can be reshaped with the keyboard alone" {
  tab = open_drawing(story_of([[square(200, 200, 400)], []]))
  tab.click("Outline 1")
  for key in ["]", "[", "down", "]", "delete"] { tab.press(key) }
  expect paths(tab, "#board") == ["M600 200L600 600L200 620Z"]
  for key in ["]", "backspace"] { tab.press(key) }
  expect tab.is_visible("An outline needs at least three corners.")
  tab.press("ctrl+z")
  expect paths(tab, "#board") == ["M200 200L600 200L600 600L200 620Z"]
}

test "an empty icon can be given an outline with the keyboard alone" {
  tab = open_drawing(story_of([[], []]))
  for key in ["n", "right"] { tab.press(key) }
  expect paths(tab, "#board") == ["M300 280L700 280L700 680L300 680Z"]
}

test "whatever a handle does for the pointer, the keys can do too" {
  set_time_limit(120s)
  (start, end, keys) = each(
    ((400, 400), (420, 400), "right"),
    ((600, 200), (600, 180), "] ] up"),
    ((400, 200), (400, 180), "] o o"),
    ((600, 400), (580, 400), "] ] i i"),
    ((400, 200), (400, 200), "] a"),
    ((636, 636), (656, 656), "l"),
    ((636, 636), (616, 616), "s"),
  )

  tab = open_drawing(story_of([[square(200, 200, 400)], []]))
  tab.click("Outline 1")
  drag_through(tab, [start, end])
  by_pointer = paths(tab, "#board")
  tab.click("Undo")
  tab.click("Outline 1")
  for key in keys.words() { tab.press(key) }
  expect paths(tab, "#board") == by_pointer
}

test "the pen takes back a corner at Undo, and closes at Enter" {
  tab = open_drawing(story_of([[], []]))
  tab.press("p")
  place_corners(tab, triangle + [(100, 100)])
  tab.press("ctrl+z")
  tab.press("enter")
  expect paths(tab, "#board") == [triangle_path]
}

test "the Undo button and its key both take back the pen's corner, and leave earlier work alone" {
  tab = open_drawing(story_of([[], []]))
  tab.click("Sky")
  tab.press("p")
  place_corners(tab, triangle[..2])
  if each(true, false) { tab.click("Undo") } else { tab.press("ctrl+z") }
  expect tab.count(css(".corner")) == 1 and tab.attribute("Sky", "aria-pressed") == "true"
}

test "Escape abandons a drag" {
  tab = open_drawing(story_of([[square(200, 200, 400)], []]))
  hold_through(tab, [(400, 400), (500, 500)])
  tab.press("escape")
  tab.pointer_up()
  expect paths(tab, "#board") == ["M200 200L600 200L600 600L200 600Z"] and tab.is_disabled("Undo")
}

test "letters that are typed in a name aren't shortcuts, and Delete does nothing on Match" {
  tab = open_tab("/")
  tab.press("d")
  tab.click("Outline 1")
  tab.type("Name", "mpk")
  expect tab.is_visible("Mirror") and tab.is_visible("Play")
  tab.click("Match")
  tab.press("delete")
  expect tab.count(css(".pairs li")) == 6 and tab.texts(css(".pairs strong"))[0] == "Melts"
}

test "Space plays when nothing has the focus, and the help opens with a question mark" {
  tab = open_tab("/")
  tab.press("space")
  expect tab.is_visible("Pause")
  tab.press("k")
  tab.press("?")
  expect tab.is_visible("Melt one icon into the next")
}

test "Enter on the pen's Cancel button cancels" {
  tab = open_drawing(story_of([[], []]))
  tab.press("p")
  place_corners(tab, triangle)
  tab.press_in("Cancel", "enter")
  expect paths(tab, "#board") == [] and tab.count(css(".corner")) == 0
}

// What the page says after a control is clicked, or has this key pressed on it.
fn after_using(control: Str, key: Str?) -> List<Text> {
  tab = open_tab("/", browser: key else "mouse")
  if not control.contains("corner") {
    for letter in ["d", "p"] { tab.press(letter) }
    place_corners(tab, triangle)
  }

  if key is some(name) { tab.press_in(control, name) } else { tab.click(control) }
  tab.texts(css(".hint, .clock, h2, [aria-pressed=true]"))
}

test "Enter and Space do what a click does, on a pin's corner or while the pen is down" {
  set_time_limit(120s)
  control =
    each("Bowl, outline 2, corner 4", "Cancel", "Close outline", "Snap", "Next frame", "Help")
  clicked = after_using(control, none)
  for key in ["enter", "space"] { expect after_using(control, key) == clicked }
}
