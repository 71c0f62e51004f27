// Opening the page on a story of a test's own, and reading it back.
import json
import test_tabs { BrowserTab, css, open_tab }
import ./rules/geometry { Point }
import ./rules/playback { path_numbers }
import ./rules/story { Story }

pub fn open_with(story: Story) -> BrowserTab {
  tab = open_tab("/")
  tab.store(:unsent, "story", json.encode(story))
  tab.reload()
  tab
}

// The path of each outline in one of the page's drawings, from the back to the front.
pub fn paths(tab: BrowserTab, drawing: Str) -> List<Text> {
  List.filled_by(tab.count(css("{drawing} .fill")), i => {
    tab.attribute(css("{drawing} .fill:nth-of-type({i + 1})"), "d") else ""
  })
}

// The points of a drawing's first outline.
pub fn points_of(tab: BrowserTab, drawing: Str) -> List<Point> {
  numbers = path_numbers(paths(tab, drawing)[0]).map(it => it.round().to_int_clamped())
  List.filled_by(numbers.size / 2, i => Point { x: numbers[2 * i], y: numbers[2 * i + 1] })
}

// The highest of those points. There are several if its top is flat.
pub fn peak(tab: BrowserTab, drawing: Str) -> List<Point> {
  points = points_of(tab, drawing)
  points.filter(it => points.all(other => it.y <= other.y))
}

pub fn click_at(tab: BrowserTab, board: Str, x: Int, y: Int) {
  tab.point_at(css(board), F64(x), F64(y))
  tab.pointer_down()
  tab.pointer_up()
}

// Presses at the first point and moves through the rest, without letting go.
pub fn hold_through(tab: BrowserTab, points: [(Int, Int)]) {
  for i, (x, y) in points {
    tab.point_at(css("#board"), F64(x), F64(y))
    if i == 0 { tab.pointer_down() }
  }
}

pub fn drag_through(tab: BrowserTab, points: [(Int, Int)]) {
  hold_through(tab, points)
  tab.pointer_up()
}

// Opens the Draw screen on the story's first icon.
pub fn open_drawing(story: Story) -> BrowserTab {
  tab = open_with(story)
  tab.resize(1280, 800)
  tab.type("Playhead", "0")
  tab.click("Draw")
  tab
}
