import json
import test_tabs { BrowserTab, css, wait }
import ./driver {
  Pointer, at_seconds, click_at, click_with, drag_through, go_to_drawing, hold_through,
  open_drawing, open_with, outline_count, place_corners, saved, store, triangle,
}
import ./rules/apart { Apart }
import ./rules/helpers { spot, square, story_of, twisting_story }
import ./rules/keeping_apart { keep_apart }
import ./rules/pinboard { add_pin, remove_pins }
import ./rules/reshape
import ./rules/story { Story }

with test_tabs

// Each icon's name, its frame, and the frames that it rests for.
fn schedule(tab: BrowserTab) -> Text {
  saved(tab).keyframes.map(it => "{it.icon.name} {it.frame}+{it.rest}").join(", ")
}

test "a time that's typed is kept by a click on the ruler, as one step of Undo" {
  (field, expected) = each(
    ("Rests (s)", "Bowl 0+60, Scooter 120+36, House 240+36"),
    ("At (s)", "Bowl 60+36, Scooter 120+36, House 240+36"),
  )

  tab = open_with(Story.sample())
  tab.type(field, "1")
  drag_through(tab, at_seconds(tab, [3.0]), target: css(".ruler"))
  expect tab.value("Playhead") == "180" and tab.is_enabled("Undo")
  expect schedule(tab) == expected
  tab.click("Undo")
  expect saved(tab) == Story.sample() and tab.is_disabled("Undo")
}

test "a name that's typed is kept when a finger drags its icon past another" {
  tab = open_with(Story.sample(), by: :finger)
  go_to_drawing(tab, "Scooter at 2.00 s", by: :finger)
  tab.type("Name", "Rider")
  drag_through(tab, at_seconds(tab, [2.0, 4.5]), target: css(".lane"), by: :finger)
  expect schedule(tab) == "Bowl 0+36, House 240+36, Rider 270+36"
  tab.tap("Undo")
  expect schedule(tab) == "Bowl 0+36, Rider 120+36, House 240+36"
  tab.tap("Undo")
  expect saved(tab) == Story.sample()
}

test "a rest that's typed is kept when a finger drags another icon" {
  tab = open_with(Story.sample(), by: :finger)
  tab.type("Rests (s)", "1")
  drag_through(tab, at_seconds(tab, [2.0, 2.5]), target: css(".lane"), by: :finger)
  expect schedule(tab) == "Bowl 0+60, Scooter 150+36, House 240+36"
  expect tab.is_visible("Timing of Scooter") and tab.value("Rests (s)") == "0.6"
}

test "after a time that moves an icon past another, its rest can be typed next" {
  tab = open_with(Story.sample())
  if each(true, false) { tab.click("Match") } else { go_to_drawing(tab, "Bowl at 0.00 s") }
  tab.type("At (s)", "3")
  if each(true, false) { tab.press("tab") } else { tab.click("Rests (s)") }
  expect tab.is_focused("Rests (s)")
  for key in ["ctrl+a", "1", "enter"] { tab.press(key) }
  expect schedule(tab) == "Scooter 120+36, Bowl 180+60, House 240+36"
  expect tab.value("Rests (s)") == "1"
    and tab.is_visible("It rests for 0.8 s, to leave time to melt.")
}

test "the first drag after typing moves the icon that was pressed on" {
  (field, text, time, expected) = each(
    ("Rests (s)", "1", 3.0, "Bowl 0+60, Scooter 180+36, House 240+36"),
    ("At (s)", "3", 1.0, "Scooter 60+36, Bowl 180+36, House 240+36"),
  )

  tab = open_with(Story.sample())
  tab.type(field, text)
  drag_through(tab, at_seconds(tab, [2.0, time]), target: css(".lane"))
  expect schedule(tab) == expected
}

test "a time that's typed is in the export that's asked for next" {
  tab = open_with(Story.sample())
  tab.type("At (s)", "3")
  for target in ["Export", "Matched paths", "Download"] { tab.click(target) }
  file = json.parse(tab.downloads()[0].text())
  steps = file.at("steps").items().map(it => {
    (from, to) = (it.at("from").text(), it.at("to").text())
    "{from} to {to}, from {it.at("start").float()} to {it.at("end").float()}"
  })

  expect steps == ["Scooter to Bowl, from 2.6 to 3", "Bowl to House, from 3.6 to 4"]
}

test "a time that's typed is what a click on Undo takes back, and Redo brings it again" {
  tab = open_with(Story.sample())
  tab.type("At (s)", "3")

  // Undo is disabled until the press leaves the field, so the test can't name it as its target.
  drag_through(tab, [(10, 10)], target: css("header .actions"))
  expect saved(tab) == Story.sample() and tab.is_disabled("Undo")
  tab.click("Redo")
  expect schedule(tab) == "Scooter 120+36, Bowl 180+36, House 240+36"
}

fn colors(tab: BrowserTab) -> Text {
  saved(tab).keyframes.map(it => it.icon.color.hex()).join(" ")
}

test "a color that's chosen after typing a time goes to the icon that has moved" {
  pointer = each(Pointer.all)
  tab = open_drawing(Story.sample(), by: pointer)
  tab.type("At (s)", "3")
  click_with(tab, pointer, "Sky")
  expect tab.is_visible("Bowl at 3.00 s") and colors(tab) == "#704ce2 #1c7ee0 #0e9e7a"
  click_with(tab, pointer, "Undo")
  expect tab.is_visible("Bowl at 3.00 s") and colors(tab) == "#704ce2 #f06a2a #0e9e7a"
  click_with(tab, pointer, "Undo")
  expect saved(tab) == Story.sample()
}

test "a box that's drawn after typing a time goes to the icon that has moved" {
  pointer = each(Pointer.all)
  tab = open_drawing(Story.sample(), by: pointer)
  click_with(tab, pointer, "Box")
  tab.type("At (s)", "3")
  drag_through(tab, [(40, 40), (200, 200)], by: pointer)
  expect outline_count(tab, "Bowl at 3.00 s") == 6 and outline_count(tab, "Scooter at 2.00 s") == 6
  click_with(tab, pointer, "Undo")
  expect outline_count(tab, "Bowl at 3.00 s") == 5
}

// A, B and C are at 0, 2 and 4 s. The first corners of A and B are pinned together.
fn three_icons() -> Story {
  var story = story_of([
    [square(100, 100, 200), square(500, 500, 200, tone: :soft)],
    [square(600, 100, 200), square(100, 600, 200, tone: :soft)],
    [square(300, 300, 200)],
  ])

  add_pin(edit story, 0, spot(0, 0), spot(0, 0))
  story
}

// What's typed for A. At 3 s it passes B, and at 9 s it also makes the track longer.
table Typed | field: Str  | text: Str {
  name      | "Name"      | "Z"
  rest      | "Rests (s)" | "1"
  later     | "At (s)"    | "3"
  last      | "At (s)"    | "9"
}

fn with_typed(take story: Story, typed: Typed) -> Story {
  index = story.keyframes.find_where(it => it.icon.name == "A") else return story
  match typed {
    :name => story.keyframes[index].icon.name = "Z"
    :rest => story.keyframes[index].rest = 60
    :later => _ = story.move(index, 180)
    :last => _ = story.move(index, 540)
  }

  story
}

// Each kind of press that's aimed at something which an entry can move or change.
table Job | is_on_draw: Bool {
  scrub   | false
  open    | false
  drag    | false
  bar     | false
  still   | false
  pick    | false
  pin     | false
  unpin   | false
  apart   | false
  select  | true
  shift   | true
  corner  | true
  discard | true
  remove  | true
}

fn prepare(tab: BrowserTab, job: Job) {
  if job.is_on_draw { go_to_drawing(tab, "A at 0.00 s") }
  if job == :pin { click_at(tab, "#icon-first", 300, 100) }
  if job is :corner | :discard { tab.press("p") }
  if job == :discard { place_corners(tab, triangle) }
}

fn perform(tab: BrowserTab, pointer: Pointer, job: Job) {
  button: List<(Int, Int)> = [(10, 10)]
  press: (Text, List<(Int, Int)>) = match job {
    :scrub => (css(".ruler"), at_seconds(tab, [2.5]))
    :open => (css(".lane"), at_seconds(tab, [2.0]))
    :drag => (css(".lane"), at_seconds(tab, [2.0, 1.0]))
    :bar => (css(".lane"), at_seconds(tab, [3.3]))
    :still => ("Go to 1.30 s", button)
    :pick | :pin => (css("#icon-second"), [(800, 100)])
    :unpin => (css("#icon-second"), [(600, 100)])
    :apart => (css("#pair-1"), button)
    :select | :corner => (css("#board"), [(200, 200)])
    :shift => (css("#board"), [(200, 200), (300, 200)])
    :discard => ("Cancel", button)
    :remove => ("Remove this icon", button)
  }

  (target, points) = press
  drag_through(tab, points, target: target, by: pointer)
}

// The story after the job alone.
fn with_job(take story: Story, job: Job) -> Story {
  match job {
    :drag => _ = story.move(1, 60)
    :pin => add_pin(edit story, 0, spot(0, 1), spot(0, 1))
    :unpin => remove_pins(edit story, Set.of([1]))
    :apart => keep_apart(edit story, 0, Apart { from: 1, to: 1 })
    :shift => {
      edit outline = story.keyframes[0].icon.outlines[0]
      outline = reshape.shift(outline, 100, 0)
    }
    :remove => {
      story.remove(0)
      remove_pins(edit story, Set.of([1]))
    }
    else => {}
  }

  story
}

// Whether the page shows that a job which leaves the story alone has been done.
fn is_shown(tab: BrowserTab, job: Job, story: Story) -> Bool {
  frame = tab.value("Playhead").to_int()
  match job {
    :scrub => frame == 150
    :open => frame == 120
    :bar => frame == story.middle_of(story.keyframes.count(it => it.frame < 120))
    :still => frame == story.middle_of(0)
    :pick => tab.is_visible(css("[aria-label='B, outline 1, corner 2'][aria-pressed=true]"))
    :select => tab.attribute("Outline 1", "aria-pressed") == "true"
    :corner => tab.count(css("#board .corner")) == 1
    :discard => tab.count(css("#board .corner")) == 0
    else => true
  }
}

test "whatever press leaves a field, the entry is one step of Undo, and the press does its job" {
  set_time_limit(120s)
  (job, pointer) = (each(Job.all), each(Pointer.all))
  typed = each(if job.is_on_draw { [Typed.name, :later] } else { [Typed.rest, :later, :last][..] })
  story = three_icons()
  (entered, done) = (with_typed(story, typed), with_typed(with_job(story, job), typed))

  tab = open_with(story, by: pointer)
  prepare(tab, job)
  tab.type(typed.field, typed.text)
  perform(tab, pointer, job)
  expect saved(tab) == done
  expect is_shown(tab, job, done)

  if job == :corner { tab.click("Undo") }
  if done != entered {
    tab.click("Undo")
    expect saved(tab) == entered
  }

  tab.click("Undo")
  expect saved(tab) == story and tab.is_disabled("Undo")
}

test "whatever takes the focus from a time that passes another icon keeps it, for that icon" {
  (way, focused) = each(("enter", "At (s)"), ("Easing", "Easing"), ("Name", "Name"))
  tab = open_drawing(three_icons())
  tab.type("At (s)", "3")
  match way {
    "enter" => tab.press(way)
    "Easing" => tab.focus(way)
    else => tab.click(way)
  }

  expect tab.is_focused(focused)
  expect tab.value("Name") == "A" and saved(tab) == with_typed(three_icons(), :later)
}

test "an entry goes to its own icon, or to none, if another tab changes the order meanwhile" {
  typed = each(Typed.name, :rest, :last)
  tab = open_drawing(three_icons())
  tab.type(typed.field, typed.text)
  theirs = if each(true, false) {
    with_typed(three_icons(), :later)
  } else {
    with_job(three_icons(), :remove)
  }

  store(tab, theirs)
  tab.press("enter")
  expect saved(tab) == with_typed(theirs, typed)
}

test "Shift+Tab from a time that passes another icon goes back into the new step" {
  tab = open_with(Story.sample())
  tab.type("At (s)", "3")
  tab.press("shift+tab")
  expect tab.is_visible("Timing of Bowl") and tab.count(css(".pairs button:focus")) == 1
  tab.click("Undo")
  expect saved(tab) == Story.sample() and tab.is_disabled("Undo")
}

test "a blank or unreadable entry changes nothing, and the drag that leaves it still works" {
  pointer = each(Pointer.all)
  tab = open_with(three_icons(), by: pointer)
  tab.type("Rests (s)", "1")
  tab.press(each("backspace", "e"))
  drag_through(tab, at_seconds(tab, [2.0, 1.0]), target: css(".lane"), by: pointer)
  expect saved(tab) == with_job(three_icons(), :drag)
  expect tab.is_visible("Timing of B") and tab.value("Rests (s)") == "0.6"
}

test "during a drag the field shows its entry, and the icon can take the place that's been left" {
  tab = open_with(three_icons())
  tab.type("At (s)", "3")
  hold_through(tab, at_seconds(tab, [2.0, 0.0]), target: css(".lane"))
  expect tab.value("At (s)") == "3" and tab.texts(css(".keyframe")) == ["A", "0.00 s", "C"]
  tab.pointer_up()
  expect schedule(tab) == "B 0+36, A 180+36, C 240+36"
}

test "an arrow key moves the icon that's held, though the entry is about to pass it" {
  tab = open_with(three_icons())
  tab.type("At (s)", "3")
  hold_through(tab, at_seconds(tab, [2.0]), target: css(".lane"))
  tab.press("right")
  expect schedule(tab) == "B 126+36, A 180+36, C 240+36"
}

test "an entry goes in after a finger's drag that does nothing" {
  tab = open_drawing(three_icons(), by: :finger)
  tab.type("Name", "Z")
  drag_through(tab, [(900, 900), (700, 900)], by: :finger)
  wait(1s)
  expect saved(tab) == with_typed(three_icons(), :name)
}

test "a twist can be gone to straight from typing a rest that moves it" {
  tab = open_with(twisting_story())
  tab.type("Rests (s)", "1.5")
  drag_through(tab, [(10, 10)], target: css("button.twist"))
  expect tab.attribute(css("button.twist"), "aria-current") == "true"
  expect schedule(tab) == "A 0+90, B 120+36"
}
