import test_tabs { BrowserTab, css, open_tab }
import ./driver {
  drag_through, enter_in, go_to_drawing, open_drawing, paths, points_of, press_corner,
}
import ./rules/helpers { flattened_story, point, polygon, spot, story_of }
import ./rules/pinboard { add_pin }

with test_tabs

// Two triangles, pinned at every corner. The first is selected.
fn open_triangle() -> BrowserTab {
  triangle = polygon([(100, 100), (500, 100), (100, 400)])
  var story = story_of([[triangle], [triangle]])
  for corner in 0..3 { add_pin(edit story, 0, spot(0, corner), spot(0, corner)) }
  tab = open_drawing(story)
  tab.click("Outline 1")
  tab
}

test "an icon can be renamed, but not to nothing" {
  tab = open_triangle()
  enter_in(tab, "Name", " Cooking ")
  enter_in(tab, "Name", "  ")
  expect tab.texts(css(".keyframe")) == ["Cooking", "B"] and tab.value("Name") == "Cooking"
}

test "an outline is painted in its icon's color and its own tone" {
  tab = open_triangle()
  tab.click("Sky")
  expect tab.attribute(css("#board .fill"), "fill") == "rgb(28 126 224)"
  tab.click("Soft")
  expect tab.attribute(css("#board .fill"), "fill") == "rgb(175 209 244)"
  expect tab.is_visible("That removed 3 pins, which no longer fit.")
}

test "a swatch is its own color, and the preview takes the icon's" {
  tab = open_triangle()
  tab.click("Sky")
  expect tab.attribute("Mint", "style") == "background-color: rgb(14, 158, 122);"
  expect tab.attribute(css(".preview"), "style") == "color: rgb(28, 126, 224);"
}

test "mirroring removes the pin that would turn an outline inside out, and Undo brings it back" {
  tab = open_triangle()
  tab.click("Mirror")
  expect paths(tab, "#board") == ["M500 400L100 100L500 100Z"]
  expect tab.is_visible("That removed 1 pin, which no longer fit.")
  tab.click("Match")
  expect tab.is_visible("Remove 2 pins")
  tab.click("Undo")
  expect tab.is_visible("Remove 3 pins")
}

test "a duplicate leaves the pins with its original" {
  tab = open_triangle()
  tab.click("Duplicate")
  expect paths(tab, "#board") == ["M100 100L500 100L100 400Z", "M140 140L540 140L140 440Z"]
  tab.click("Delete outline")
  expect paths(tab, "#board") == ["M100 100L500 100L100 400Z"]
  tab.click("Match")
  expect tab.is_visible("Remove 3 pins")
}

test "an arc that touches the edge of the board keeps its shape when it's duplicated" {
  tab = open_drawing(flattened_story())
  tab.click("Outline 1")
  original = points_of(tab, "#board")
  for target in ["Duplicate", "Outline 1", "Delete outline"] { tab.click(target) }
  expect points_of(tab, "#board") == original.map(it => point(it.x + 40, it.y + 40))
}

test "undoing a new outline drops its selection" {
  tab = open_triangle()
  tab.click("Duplicate")
  expect tab.is_visible("Mirror")
  tab.click("Undo")
  expect not tab.is_visible("Mirror")
}

test "any color can be chosen" {
  tab = open_triangle()
  tab.type("Another color", "#102030")
  tab.focus("Name")
  expect tab.attribute(css("#board .fill"), "fill") == "rgb(16 32 48)"
}

test "a Front box in a hub is painted over it, has no partner, and can't be pinned to a Solid" {
  tab = open_tab("/")
  go_to_drawing(tab, "Scooter at 2.00 s")
  tab.click("Box")
  drag_through(tab, [(200, 720), (240, 760)])
  tab.click("Front")
  expect paths(tab, "#board").last() == "M200 720L240 720L240 760L200 760Z"
  expect tab.attribute(css("#board .fill:last-of-type"), "fill") == "rgb(112 76 226)"

  tab.click("Scooter → House")
  expect paths(tab, "#frame").last() == "M210 730L230 730L230 750L210 750Z"
  tab.click("Bowl → Scooter")
  expect paths(tab, "#frame").last() == "M210 730L230 730L230 750L210 750Z"

  press_corner(tab, "Scooter", 7, 1)
  press_corner(tab, "Bowl", 2, 1)
  expect tab.has_text(css(".hint p"), "different tones") and tab.count(css(".pin")) == 0
}
