// Keeping two outlines apart, by the buttons in the Match screen's list of pairs.
import json
import test_tabs { BrowserTab, becomes_true, css, open_tab, wait }
import ./driver {
  add_icon, enter_in, go_to_drawing, open_project, open_with, paths, press_corner, replace_from,
}
import ./rules/export { matched_paths }
import ./rules/film { Film }
import ./rules/helpers { square, story_of }
import ./rules/playback { path_numbers }
import ./rules/story { Story }
import ./rules/svg/files { squares, svg }

with test_tabs

// What each row says becomes of its outline.
fn rows(tab: BrowserTab) -> List<Text> {
  details = tab.texts(css(".pairs small"))
  fates = tab.texts(css(".pairs strong"))
  List.filled_by(fates.size, i => {
    if details[i].contains("kept apart") { "{fates[i]}, kept apart" } else { fates[i] }
  })
}

fn apart_count(tab: BrowserTab) -> Int { rows(tab).count(it => it.contains("kept apart")) }

// Rows are counted from 1.
fn press_row(tab: BrowserTab, row: Int, label: Str) {
  tab.click(css(".pairs li:nth-child({row}) button", text: label))
}

// The first and last paths of a row.
fn ends_of(tab: BrowserTab, row: Int) -> (Text, Text) {
  item = ".pairs li:nth-child({row})"
  (paths(tab, "{item} .paper:first-child")[0], paths(tab, "{item} .paper:last-of-type")[0])
}

fn is_point(path: Str, x: F64, y: F64) -> Bool {
  path_numbers(path).chunks(2).all(it => it == [x, y])
}

// Its four corners are exact, and its arcs are pieces within 1.6 units of the circle.
fn is_circle(path: Str, x: F64, y: F64, radius: F64) -> Bool {
  points = path_numbers(path).chunks(2).map(it => (it[0] - x, it[1] - y))
  [(radius, 0.0), (0.0, radius), (-radius, 0.0), (0.0, -radius)].all(it => points.has(it))
    and points.all(it => it.0.hypot(it.1).is_near(radius, 1.6))
}

const sample_rows: List<Text> = ["Melts", "Melts", "Melts", "Melts", "Melts", "Grows in"]

const steam_apart_rows: List<Text> = [
  "Melts",
  "Melts",
  "Shrinks away, kept apart",
  "Melts",
  "Melts",
  "Grows in, kept apart",
  "Grows in",
]

// The bowl's left steam is kept apart from the scooter's left wheel. Each is its icon's third.
fn keep_steam_apart() -> BrowserTab {
  tab = open_tab("/")
  press_row(tab, 3, "Keep apart")
  tab
}

fn open_outline(tab: BrowserTab, icon: Str, outline: Int) {
  go_to_drawing(tab, icon)
  tab.click("Outline {outline}")
}

fn show_step(tab: BrowserTab, step: Str) {
  for control in ["Match", step] { tab.click(control) }
}

test "steam that's kept apart from a wheel shrinks away, and the wheel grows where it stands" {
  tab = keep_steam_apart()
  expect rows(tab) == steam_apart_rows
  (keep, melt) = ("Keep apart", "Let them melt")
  expect tab.texts(css(".pairs button")) == [keep, keep, melt, keep, keep, melt]
  expect is_point(ends_of(tab, 3).1, 380.0, 180.0) and is_point(ends_of(tab, 6).0, 220.0, 740.0)
  (steam, wheel) = ends_of(tab, 4)
  expect steam.contains("600 80") and is_circle(wheel, 780.0, 740.0, 100.0)
  tab.type("Playhead", "78")
  expect paths(tab, "#frame").count(it => is_circle(it, 220.0, 740.0, 50.0)) == 1
}

test "a window that's kept apart from one hub doesn't take the other, and the step before is as it was" {
  tab = open_tab("/")
  tab.click("Scooter → House")
  expect is_circle(ends_of(tab, 5).0, 220.0, 740.0, 40.0)
  press_row(tab, 5, "Keep apart")
  expect rows(tab)[4..] == ["Shrinks away, kept apart", "Shrinks away", "Grows in, kept apart"]
  expect is_point(ends_of(tab, 7).0, 480.0, 400.0)
  tab.click("Bowl → Scooter")
  expect rows(tab) == sample_rows and is_circle(ends_of(tab, 5).1, 220.0, 740.0, 40.0)
}

test "keeping apart is one step of Undo, and is saved in the browser and in a project" {
  tab = keep_steam_apart()
  tab.click("Undo")
  expect rows(tab) == sample_rows and tab.is_disabled("Undo")
  tab.click("Redo")
  expect rows(tab) == steam_apart_rows
  tab.reload()
  expect rows(tab) == steam_apart_rows

  for control in ["Project", "Save the project"] { tab.click(control) }
  other = open_tab("/", browser: "another")
  open_project(other, "mine.json", tab.downloads()[0].body)
  other.click("Bowl → Scooter")
  expect rows(other) == steam_apart_rows
}

test "either row lets them melt, in one step of Undo, and the keyboard keeps its place" {
  tab = keep_steam_apart()
  expect tab.is_focused(css("#pair-2"))
  press_row(tab, each(3, 6), "Let them melt")
  expect rows(tab) == sample_rows and tab.is_focused(css("#pair-2"))
  expect tab.stored(:unsent, "story") == json.encode(Story.sample())
  tab.click("Undo")
  expect rows(tab) == steam_apart_rows

  for control in ["Redo", "Export", "Matched paths", "Download"] { tab.click(control) }
  expect tab.downloads()[0].text() == matched_paths(Film(Story.sample()))
}

test "an apart pair lasts through edits, until one of its outlines is deleted" {
  tab = keep_steam_apart()
  open_outline(tab, "Scooter at 2.00 s", 3)
  tab.press("right")
  open_outline(tab, "Bowl at 0.00 s", 1)
  tab.click("Delete outline")
  show_step(tab, "Bowl → Scooter")
  expect apart_count(tab) == 2
  expect rows(tab)[1] == "Shrinks away, kept apart" and is_point(ends_of(tab, 2).1, 380.0, 180.0)
  expect rows(tab)[5] == "Grows in, kept apart" and is_point(ends_of(tab, 6).0, 240.0, 740.0)

  open_outline(tab, "Scooter at 2.00 s", 3)
  tab.click("Duplicate")
  show_step(tab, "Bowl → Scooter")
  with_duplicate = rows(tab)
  expect with_duplicate.size == 8 and apart_count(tab) == 2
  expect rows(tab)[5] == "Grows in, kept apart" and is_point(ends_of(tab, 6).0, 240.0, 740.0)

  open_outline(tab, "Bowl at 0.00 s", 2)
  tab.click("Delete outline")
  show_step(tab, "Bowl → Scooter")
  expect apart_count(tab) == 0 and not (tab.stored(:unsent, "story") else "").contains("apart")
  tab.click("Undo")
  expect rows(tab) == with_duplicate
}

test "an apart pair goes with a new tone or a new drawing, and not with the tone that it has" {
  icon = each("Bowl at 0.00 s", "Scooter at 2.00 s")
  change = each("the same tone", "another tone and back", "a file")
  tab = keep_steam_apart()
  open_outline(tab, icon, 3)
  if change == "a file" {
    // Its third outline is Solid too.
    replace_from(tab, "new.svg", svg(squares(4)))
  } else {
    if change != "the same tone" { tab.click("Soft") }
    tab.click("Solid")
  }

  show_step(tab, "Bowl → Scooter")
  expect apart_count(tab) == if change == "the same tone" { 2 } else { 0 }
}

test "a new tone ends both a pin and an apart pair, and one Undo brings them back" {
  tab = keep_steam_apart()
  tab.click("Scooter → House")
  press_corner(tab, "Scooter", 3, 1)
  press_corner(tab, "House", 2, 1)
  open_outline(tab, "Scooter at 2.00 s", 3)
  tab.click("Soft")
  expect tab.is_visible("That removed 1 pin, which no longer fit.")
  show_step(tab, "Bowl → Scooter")
  expect apart_count(tab) == 0
  tab.click("Undo")
  expect rows(tab) == steam_apart_rows
  tab.click("Scooter → House")
  expect tab.is_visible("Scooter, outline 3, corner 1, pin 1")
  expect tab.is_visible("House, outline 2, corner 1, pin 1")
}

test "a copy of an icon doesn't get its apart pairs, which stay with the original" {
  tab = open_with(story_of([[square(0, 0, 100)], [square(200, 0, 100)]]))
  press_row(tab, 1, "Keep apart")
  add_icon(tab, "Copy of the last")
  show_step(tab, "B → B copy")
  expect rows(tab) == ["Melts"]
  tab.click("A → B")
  expect apart_count(tab) == 2
}

fn move_icon(tab: BrowserTab, icon: Str, time: Str) {
  tab.click(icon)
  enter_in(tab, "At (s)", time)
}

test "an apart pair waits while another icon is between, and works in either order" {
  tab = keep_steam_apart()
  move_icon(tab, "House at 4.00 s", "1")
  for step in ["Bowl → House", "House → Scooter"] {
    tab.click(step)
    expect apart_count(tab) == 0
  }

  move_icon(tab, "House at 1.00 s", "4")
  tab.click("Bowl → Scooter")
  expect rows(tab) == steam_apart_rows
  move_icon(tab, "Bowl at 0.00 s", "3")
  tab.click("Scooter → Bowl")
  expect rows(tab)[2] == "Shrinks away, kept apart" and is_point(ends_of(tab, 3).1, 220.0, 740.0)
  expect rows(tab)[6] == "Grows in, kept apart" and is_point(ends_of(tab, 7).0, 380.0, 180.0)
}

fn pin_steam_to_wheel(tab: BrowserTab) {
  for icon in ["Bowl", "Scooter"] { press_corner(tab, icon, 3, 1) }
}

test "outlines that are pinned together aren't kept apart, and the page says why" {
  tab = open_tab("/")
  pin_steam_to_wheel(tab)
  press_row(tab, 3, "Keep apart")
  expect tab.is_visible("Those outlines are pinned together. Remove their pins to keep them apart.")
  expect rows(tab) == sample_rows
  tab.click("Remove 1 pin")
  press_row(tab, 3, "Keep apart")
  expect rows(tab) == steam_apart_rows
}

test "outlines that are kept apart aren't pinned, and the page says why" {
  tab = keep_steam_apart()
  pin_steam_to_wheel(tab)
  expect tab.is_visible("One of those outlines is kept apart. Let them melt first.")
  expect rows(tab) == steam_apart_rows and tab.count(css(".pin")) == 0
  expect tab.count(css("#icon-second .corner:not(.ruled-out)")) == 0
}

test "keeping apart pauses playback, and reaches another tab" {
  (tab, other) = (open_tab("/"), open_tab("/"))
  tab.click("Play")
  press_row(tab, 3, "Keep apart")
  wait(1s)
  expect rows(tab) == steam_apart_rows and rows(other) == steam_apart_rows
  press_row(other, 6, "Let them melt")
  expect rows(tab) == sample_rows
}

fn is_above_timeline(tab: BrowserTab, part: Str) -> Bool {
  box = tab.bounding_box(css(part))
  box.y + box.height <= tab.bounding_box(css(".timeline")).y
}

const scroll_cue = "Scroll for more ↓"

test "at 1366 by 800 the sample's rows are seen whole, and a longer list says that it scrolls" {
  tab = open_tab("/")
  tab.resize(1366, 800)
  wait(100ms)
  for row in 1..=6 { expect is_above_timeline(tab, ".pairs li:nth-child({row})") }
  for row in 0..5 { expect is_above_timeline(tab, "#pair-{row}") }
  expect not tab.is_visible(scroll_cue)

  press_row(tab, 3, "Keep apart")
  expect becomes_true(2s, () => tab.is_visible(scroll_cue))
  expect is_above_timeline(tab, ".list-end span")
  tab.scroll_by(css("main"), 0.0, 200.0)
  expect becomes_true(2s, () => not tab.is_visible(scroll_cue))
  expect is_above_timeline(tab, ".pairs li:nth-child(7)")
}

test "the keyboard reaches each button, and presses it" {
  tab = open_tab("/")
  tab.focus("Go to 1.98 s")
  for row in 0..5 {
    tab.press("tab")
    expect tab.is_focused(css("#pair-{row}"))
  }

  tab.press("enter")
  expect rows(tab)[4] == "Shrinks away, kept apart"
  tab.press("space")
  expect rows(tab) == sample_rows and tab.is_visible("Play")
}

test "rows that are kept apart fit a phone" {
  tab = keep_steam_apart()
  tab.resize(360, 740)
  for part in ["html", ".desk", ".pairs", ".pairs li:nth-child(3)"] {
    expect not tab.overflows_horizontally(css(part))
  }
}
