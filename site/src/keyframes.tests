import test_tabs { BrowserTab, css, open_tab }
import ./driver { add_icon, at_seconds, drag_through, enter_in, hold_through, open_with, paths }
import ./rules/helpers { twisting_story }

with test_tabs

fn names(tab: BrowserTab) -> List<Text> { tab.texts(css(".keyframe")) }

test "an icon can be dragged past another, and the steps follow" {
  tab = open_tab("/")
  hold_through(tab, at_seconds(tab, [0.0, 3.0]), target: css(".lane"))
  expect names(tab) == ["3.00 s", "Scooter", "House"]
  tab.pointer_up()
  expect tab.is_visible("Bowl at 3.00 s") and tab.is_visible("Scooter → Bowl")
  expect tab.texts(css(".melt")) == ["melts for 0.40 s", "melts for 0.40 s"]
  expect tab.value("Playhead") == "180"
  tab.click("Undo")
  expect names(tab) == ["Bowl", "Scooter", "House"]
}

test "an icon that's dropped on another lands beside it" {
  tab = open_tab("/")
  drag_through(tab, at_seconds(tab, [0.0, 1.95]), target: css(".lane"))
  expect tab.is_visible("Bowl at 1.70 s")
}

test "Escape abandons a drag along the timeline" {
  tab = open_tab("/")
  hold_through(tab, at_seconds(tab, [0.0, 3.0]), target: css(".lane"))
  tab.press("escape")
  tab.pointer_up()
  expect tab.is_visible("Bowl at 0.00 s") and tab.is_disabled("Undo")
}

test "an icon can be moved by the arrow keys, or by typing its time" {
  tab = open_tab("/")
  tab.press_in("Scooter at 2.00 s", "right")
  expect tab.is_focused("Scooter at 2.10 s")
  enter_in(tab, "At (s)", "99")
  expect names(tab) == ["Bowl", "House", "Scooter"] and tab.is_visible("Scooter at 30.00 s")
}

test "icons are added at the end, up to eight" {
  tab = open_tab("/")
  add_icon(tab, "Tick")
  expect tab.is_visible("Tick at 6.00 s") and tab.texts(css(".progress")) == ["50%"]
  add_icon(tab, "Copy of the last")
  expect tab.value("Name") == "Tick copy" and paths(tab, "#board").size == 2
  for _ in 0..3 { add_icon(tab, "Blank") }
  expect tab.value("Name") == "Icon 8" and tab.is_disabled("Add icon")
  tab.click("Undo")
  expect tab.value("Name") == "Icon 7"
}

test "an icon can be removed while there are more than two" {
  tab = open_tab("/")
  tab.double_click("Scooter at 2.00 s")
  tab.click("Remove this icon")
  expect names(tab) == ["Bowl", "House"] and tab.value("Name") == "Bowl"
  expect not tab.is_visible("Remove this icon")
}

test "a copy of an icon leaves the pins with its original" {
  tab = open_with(twisting_story())
  add_icon(tab, "Copy of the last")
  tab.click("A → B")
  expect tab.is_visible("Remove 4 pins")
  tab.click("B → B copy")
  expect tab.count(css(".pin")) == 0
}
