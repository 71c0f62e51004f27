import json
import test_tabs { BrowserTab, css, open_blank_tab }
import ./rules/story { Story }

with test_tabs

type Pointer = mouse | finger

fn open_for(pointer: Pointer) -> BrowserTab {
  tab = open_blank_tab()
  if pointer == :finger { tab.add_touch_screen() }
  tab.resize(1024, 768)
  tab.visit("/")
  tab
}

// Presses at the first point of the target, goes through the rest, and lets go.
fn stroke(tab: BrowserTab, pointer: Pointer, target: Str, points: [(F64, F64)]) {
  for i, (x, y) in points {
    match pointer {
      :mouse => {
        tab.point_at(target, x, y)
        if i == 0 { tab.pointer_down() }
      }
      :finger if i == 0 => tab.finger_down(target, x, y)
      :finger => tab.finger_move(target, x, y)
    }
  }

  if pointer == :mouse { tab.pointer_up() } else { tab.finger_up() }
}

// The same along the ruler or the lane of a five-second track. Each time is in seconds.
fn stroke_along(tab: BrowserTab, pointer: Pointer, part: Str, times: [F64]) {
  width = tab.bounding_box(css(part)).width
  stroke(tab, pointer, css(part), times.map(time => (width * time / 5.0, 28.0)))
}

fn saved(tab: BrowserTab) -> Story {
  json.try_decode<Story>(tab.stored(:unsent, "story") else "") else panic("nothing was saved")
}

// Each icon's name, its frame, and the frames that it rests for.
fn schedule(tab: BrowserTab) -> Text {
  saved(tab).keyframes.map(it => "{it.icon.name} {it.frame}+{it.rest}").join(", ")
}

test "a time that's typed is kept by a click on the ruler, as one step of Undo" {
  (field, expected) = each(
    ("Rests (s)", "Bowl 0+60, Scooter 120+36, House 240+36"),
    ("At (s)", "Bowl 60+36, Scooter 120+36, House 240+36"),
  )

  tab = open_for(:mouse)
  tab.type(field, "1")
  stroke_along(tab, :mouse, ".ruler", [3.0])
  expect tab.value("Playhead") == "180" and tab.is_enabled("Undo")
  expect schedule(tab) == expected
  tab.click("Undo")
  expect saved(tab) == Story.sample() and tab.is_disabled("Undo")
}

test "a name that's typed is kept when a finger drags its icon past another" {
  tab = open_for(:finger)
  for target in ["Draw", "Scooter at 2.00 s"] { tab.tap(target) }
  tab.type("Name", "Rider")
  stroke_along(tab, :finger, ".lane", [2.0, 4.5])
  expect schedule(tab) == "Bowl 0+36, House 240+36, Rider 270+36"
  tab.tap("Undo")
  expect schedule(tab) == "Bowl 0+36, Rider 120+36, House 240+36"
  tab.tap("Undo")
  expect saved(tab) == Story.sample()
}

test "a rest that's typed is kept when a finger drags another icon" {
  tab = open_for(:finger)
  tab.type("Rests (s)", "1")
  stroke_along(tab, :finger, ".lane", [2.0, 2.5])
  expect schedule(tab) == "Bowl 0+60, Scooter 150+36, House 240+36"
  expect tab.is_visible("Timing of Scooter") and tab.value("Rests (s)") == "0.6"
}

test "after a time that moves an icon past another, its rest can be typed next" {
  tab = open_for(:mouse)
  for target in each("Match", "Draw, Bowl at 0.00 s").split_text(", ") { tab.click(target) }
  tab.type("At (s)", "3")
  if each(true, false) { tab.press("tab") } else { tab.click("Rests (s)") }
  expect tab.is_focused("Rests (s)")
  for key in ["ctrl+a", "1", "enter"] { tab.press(key) }
  expect schedule(tab) == "Scooter 120+36, Bowl 180+60, House 240+36"
  expect tab.value("Rests (s)") == "1"
    and tab.is_visible("It rests for 0.8 s, to leave time to melt.")
}

test "the first drag after typing moves the icon that was pressed on" {
  (field, text, time, expected) = each(
    ("Rests (s)", "1", 3.0, "Bowl 0+60, Scooter 180+36, House 240+36"),
    ("At (s)", "3", 1.0, "Scooter 60+36, Bowl 180+36, House 240+36"),
  )

  tab = open_for(:mouse)
  tab.type(field, text)
  stroke_along(tab, :mouse, ".lane", [2.0, time])
  expect schedule(tab) == expected
}
