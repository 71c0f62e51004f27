import json
import test_tabs { BrowserTab, css, open_tab, wait }
import ./driver { enter_in, open_with, press_corner }
import ./rules/helpers { square, story_of }

with test_tabs

fn first_melt(tab: BrowserTab) -> Text { tab.texts(css(".melt"))[0] }

test "a change can be undone and redone, and outlasts a reload" {
  tab = open_tab("/")
  expect tab.is_disabled("Undo") and tab.is_disabled("Redo")
  enter_in(tab, "Rests (s)", "1.5")
  expect first_melt(tab) == "melts for 0.50 s"
  tab.click("Undo")
  expect first_melt(tab) == "melts for 1.40 s" and tab.value("Rests (s)") == "0.6"
  tab.click("Redo")
  tab.reload()
  expect first_melt(tab) == "melts for 0.50 s"
}

test "a rest that's out of range is brought back into it" {
  tab = open_tab("/")
  enter_in(tab, "Rests (s)", "-3")
  expect tab.value("Rests (s)") == "0" and first_melt(tab) == "melts for 2.00 s"
  enter_in(tab, "Rests (s)", "1e300")
  expect tab.value("Rests (s)") == "5" and first_melt(tab) == "melts for 0.20 s"
}

test "easing changes how far a morph has got" {
  tab = open_tab("/")
  tab.type("Playhead", "78")
  tab.type("Easing", "Ease in")
  expect tab.texts(css(".progress")) == ["25%"]
}

test "an easing that's chosen during playback goes to the icon that it was opened for" {
  tab = open_tab("/")
  tab.click("Play")
  tab.focus("Easing")
  wait(1s)
  tab.type("Easing", "Steady")
  tab.click("Bowl at 0.00 s")
  expect tab.value("Easing") == "steady"
}

test "a timing field has the same effect whether or not the story is playing" {
  (field, text) = each(("At (s)", "0.5"), ("Rests (s)", "1.5"), ("Easing", "Steady"))
  delay = each(1s, 3s)
  screens = ["paused", "playing"].map(name => {
    tab = open_tab("/", browser: name)
    if name == "playing" { tab.click("Play") }
    tab.focus(field)
    wait(delay)
    tab.type(field, text)
    wait(delay)
    tab.click(css("#keyframe-0"))
    tab.screen()
  })

  expect screens[0] == screens[1]
}

test "two tabs take turns without erasing each other's work" {
  (first, second) = (open_tab("/"), open_tab("/"))
  enter_in(first, "Rests (s)", "1")
  second.type("Easing", "Steady")
  expect first_melt(second) == "melts for 1.00 s"
  expect first.value("Easing") == "steady" and first.is_disabled("Undo")
}

test "the open story stays if its save is erased" {
  tab = open_tab("/")
  enter_in(tab, "Rests (s)", "1")
  tab.store(:unsent, "story", none)
  expect first_melt(tab) == "melts for 1.00 s"
  tab.reload()
  expect first_melt(tab) == "melts for 1.00 s"
}

test "only another story can replace the open one or its history" {
  (tab, other) = (open_tab("/"), open_tab("/"))
  enter_in(tab, "Rests (s)", "1")
  tab.store(:unsent, "story", each(none, some(""), some("null"), some(`{"keyframes":[]}`)))
  expect first_melt(tab) == "melts for 1.00 s" and first_melt(other) == "melts for 1.00 s"
  tab.click("Undo")
  expect first_melt(tab) == "melts for 1.40 s"
}

test "a change is saved where a crash can't take it" {
  tab = open_tab("/")
  enter_in(tab, "Rests (s)", "1")
  expect (tab.stored(:unsent, "story") else "").contains(`"rest":60`)
}

test "work that an earlier version of the page saved is opened, and carried on with" {
  tab = open_tab("/")
  tab.store(:local, "story", json.encode(story_of([[], []])))
  tab.reload()
  enter_in(tab, "Rests (s)", "1")
  tab.reload()
  expect tab.texts(css(".keyframe")) == ["A", "B"] and first_melt(tab) == "melts for 1.00 s"
}

test "work goes on if the browser won't save it" {
  tab = open_tab("/")
  tab.set_storage_full(true)
  enter_in(tab, "Rests (s)", "1")
  expect first_melt(tab) == "melts for 1.00 s"
  expect tab.screen().contains("save")
}

test "a damaged save gives the sample, and says so" {
  tab = open_tab("/")
  tab.store(each(:unsent, :local), "story", `{"keyframes":[]}`)
  tab.reload()
  expect tab.is_visible("The work saved in this browser couldn't be read, so this is the sample.")
  expect tab.texts(css(".keyframe")) == ["Bowl", "Scooter", "House"]
}

test "the last icon's rest sets how long the story is" {
  tab = open_tab("/")
  tab.click("House at 4.00 s")
  enter_in(tab, "Rests (s)", "2")
  expect tab.attribute("Playhead", "max") == "360" and not tab.is_visible("Easing")
}

test "a pin that can't be kept is dropped as a save is read, and doesn't block the corner" {
  var by_hand =
    story_of([[square(0, 0, 100)], [square(0, 0, 100), square(200, 0, 100, tone: :soft)]])
  by_hand.keyframes[0].icon.outlines[0].corners[0].pins.push(1)
  by_hand.keyframes[1].icon.outlines[1].corners[0].pins.push(1)
  tab = open_with(by_hand)
  press_corner(tab, "A", 1, 1)
  press_corner(tab, "B", 1, 1)
  expect tab.is_visible("Remove 1 pin")
}
