import json
import test_tabs { css, open_tab }
import ./driver { enter_in, first_melt, open_with, press_corner }
import ./rules/helpers { square, story_of }

with test_tabs

test "a change can be undone and redone, and outlasts a reload" {
  tab = open_tab("/")
  expect tab.is_disabled("Undo") and tab.is_disabled("Redo")
  enter_in(tab, "Rests (s)", "1.5")
  expect first_melt(tab) == "melts for 0.50 s"
  tab.click("Undo")
  expect first_melt(tab) == "melts for 1.40 s" and tab.value("Rests (s)") == "0.6"
  tab.click("Redo")
  tab.reload()
  expect first_melt(tab) == "melts for 0.50 s"
}

test "two tabs take turns without erasing each other's work" {
  (first, second) = (open_tab("/"), open_tab("/"))
  enter_in(first, "Rests (s)", "1")
  second.type("Easing", "Steady")
  expect first_melt(second) == "melts for 1.00 s"
  expect first.value("Easing") == "steady" and first.is_disabled("Undo")
}

test "the open story stays if its save is erased" {
  tab = open_tab("/")
  enter_in(tab, "Rests (s)", "1")
  tab.store(:unsent, "story", none)
  expect first_melt(tab) == "melts for 1.00 s"
  tab.reload()
  expect first_melt(tab) == "melts for 1.00 s"
}

test "only another story can replace the open one or its history" {
  (tab, other) = (open_tab("/"), open_tab("/"))
  enter_in(tab, "Rests (s)", "1")
  tab.store(:unsent, "story", each(none, some(""), some("null"), some(`{"keyframes":[]}`)))
  expect first_melt(tab) == "melts for 1.00 s" and first_melt(other) == "melts for 1.00 s"
  tab.click("Undo")
  expect first_melt(tab) == "melts for 1.40 s"
}

test "a change is saved where a crash can't take it" {
  tab = open_tab("/")
  enter_in(tab, "Rests (s)", "1")
  expect (tab.stored(:unsent, "story") else "").contains(`"rest":60`)
}

test "work that an earlier version of the page saved is opened, and carried on with" {
  tab = open_tab("/")
  tab.store(:local, "story", json.encode(story_of([[], []])))
  tab.reload()
  enter_in(tab, "Rests (s)", "1")
  tab.reload()
  expect tab.texts(css(".keyframe")) == ["A", "B"] and first_melt(tab) == "melts for 1.00 s"
}

test "work goes on if the browser won't save it" {
  tab = open_tab("/")
  tab.set_storage_full(true)
  enter_in(tab, "Rests (s)", "1")
  expect first_melt(tab) == "melts for 1.00 s"
  expect tab.screen().contains("save")
}

test "a damaged save gives the sample, and says so" {
  tab = open_tab("/")
  tab.store(each(:unsent, :local), "story", `{"keyframes":[]}`)
  tab.reload()
  expect tab.is_visible("The work saved in this browser couldn't be read, so this is the sample.")
  expect tab.texts(css(".keyframe")) == ["Bowl", "Scooter", "House"]
}

test "a pin that can't be kept is dropped as a save is read, and doesn't block the corner" {
  var by_hand =
    story_of([[square(0, 0, 100)], [square(0, 0, 100), square(200, 0, 100, tone: :soft)]])
  by_hand.keyframes[0].icon.outlines[0].corners[0].pins.push(1)
  by_hand.keyframes[1].icon.outlines[1].corners[0].pins.push(1)
  tab = open_with(by_hand)
  press_corner(tab, "A", 1, 1)
  press_corner(tab, "B", 1, 1)
  expect tab.is_visible("Remove 1 pin")
}
