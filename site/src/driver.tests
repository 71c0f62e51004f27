// The helpers that the page's tests share, for opening the page, using it and reading it back.
import json
import test_tabs { BrowserTab, css, open_blank_tab, role }
import ./rules/geometry { Point }
import ./rules/playback { path_numbers }
import ./rules/story { Story }

pub type Pointer = mouse | finger

// A finger is on a tablet. Call this before a test's first edit, whose save would take priority.
pub fn open_with(story: Story, by: Pointer = :mouse) -> BrowserTab {
  tab = open_blank_tab()
  if by == :finger {
    tab.add_touch_screen()
    tab.resize(1024, 768)
  }

  // This is the only place that a test can save to before the page has loaded.
  tab.store(:local, "story", json.encode(story))
  tab.visit("/")
  tab
}

// Opens the page on the Draw screen, with the story's first icon. In the sample, that's the Bowl.
pub fn open_drawing(story: Story, by: Pointer = :mouse) -> BrowserTab {
  tab = open_with(story, by: by)
  go_to_drawing(tab, css("#keyframe-0"), by: by)
  tab
}

// `chip` is an icon on the timeline, such as "Scooter at 2.00 s".
pub fn go_to_drawing(tab: BrowserTab, chip: Str, by: Pointer = :mouse) {
  for target in ["Draw", chip] { click_with(tab, by, target) }
}

pub fn click_with(tab: BrowserTab, pointer: Pointer, target: Str) {
  if pointer == :finger { tab.tap(target) } else { tab.click(target) }
}

// Presses at the first point of the target and moves through the rest, without letting go. The
// points are in board units on a drawing, and otherwise in pixels.
pub fn hold_through(
  tab: BrowserTab,
  points: [(Int, Int)],
  target: Str = css("#board"),
  by: Pointer = :mouse,
) {
  for i, (x, y) in points {
    match by {
      :mouse => {
        tab.point_at(target, F64(x), F64(y))
        if i == 0 { tab.pointer_down() }
      }
      :finger if i == 0 => tab.finger_down(target, F64(x), F64(y))
      :finger => tab.finger_move(target, F64(x), F64(y))
    }
  }
}

pub fn drag_through(
  tab: BrowserTab,
  points: [(Int, Int)],
  target: Str = css("#board"),
  by: Pointer = :mouse,
) {
  hold_through(tab, points, target: target, by: by)
  if by == :finger { tab.finger_up() } else { tab.pointer_up() }
}

pub fn click_at(tab: BrowserTab, drawing: Str, x: Int, y: Int) {
  drag_through(tab, [(x, y)], target: css(drawing))
}

pub const triangle: List<(Int, Int)> = [(200, 200), (600, 200), (400, 600)]
pub const triangle_path = "M200 200L600 200L400 600Z"

// The pen has to be in hand.
pub fn place_corners(tab: BrowserTab, corners: [(Int, Int)]) {
  for (x, y) in corners { click_at(tab, "#board", x, y) }
}

// Where these times are on the ruler or the lane of a five-second track, such as the sample's.
pub fn at_seconds(tab: BrowserTab, times: [F64]) -> List<(Int, Int)> {
  width = tab.bounding_box(css(".track")).width
  times.map(time => ((width * time / 5.0).round().to_int_clamped(), 28))
}

// Types in a field, and presses Enter.
pub fn enter_in(tab: BrowserTab, field: Str, text: Str) {
  tab.type(field, text)
  tab.press("enter")
}

// Chooses a corner on the Match screen. Outlines and corners are counted from 1, as they are there.
pub fn press_corner(tab: BrowserTab, icon: Str, outline: Int, corner: Int) {
  tab.press_in("{icon}, outline {outline}, corner {corner}", "enter")
}

pub fn add_icon(tab: BrowserTab, item: Str) {
  tab.click("Add icon")
  tab.click(role(:menuitem, item))
}

// The Draw screen has to be open.
pub fn replace_from(tab: BrowserTab, name: Str, text: Str) {
  tab.add_file(name, "image/svg+xml", text)
  tab.click("Replace from an SVG…")
  tab.type(css(".properties input[type=file]"), name)
}

pub fn open_project(tab: BrowserTab, name: Str, contents: [u8]) {
  tab.add_file(name, "application/json", contents)
  tab.click("Project")
  tab.type(css(".project-menu input[type=file]"), name)
}

// A page that's open hears of this as another tab's edit.
pub fn store(tab: BrowserTab, story: Story) { tab.store(:unsent, "story", json.encode(story)) }

pub fn saved(tab: BrowserTab) -> Story {
  json.decode<Story>(tab.stored(:unsent, "story") else panic("nothing was saved"))
}

// What the timeline says of the first step, such as "melts for 1.40 s".
pub fn first_melt(tab: BrowserTab) -> Text { tab.texts(css(".melt"))[0] }

// `chip` is an icon on the timeline.
pub fn outline_count(tab: BrowserTab, chip: Str) -> Int {
  tab.count(css(".keyframe[aria-label='{chip}'] .fill"))
}

// The path of each outline in one of the page's drawings, from the back to the front.
pub fn paths(tab: BrowserTab, drawing: Str) -> List<Text> {
  List.filled_by(tab.count(css("{drawing} .fill")), i => {
    tab.attribute(css("{drawing} .fill:nth-of-type({i + 1})"), "d") else ""
  })
}

// The points of a drawing's first outline.
pub fn points_of(tab: BrowserTab, drawing: Str) -> List<Point> {
  numbers = path_numbers(paths(tab, drawing)[0]).map(it => it.round().to_int_clamped())
  List.filled_by(numbers.size / 2, i => Point { x: numbers[2 * i], y: numbers[2 * i + 1] })
}

// The highest of those points. There are several if its top is flat.
pub fn peak(tab: BrowserTab, drawing: Str) -> List<Point> {
  points = points_of(tab, drawing)
  points.filter(it => points.all(other => it.y <= other.y))
}
