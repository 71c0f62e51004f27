import test_tabs { BrowserTab, css, open_tab }
import ./driver {
  add_icon, go_to_drawing, open_drawing, open_with, paths, place_corners, points_of, press_corner,
  replace_from, saved, store, triangle,
}
import ./rules/helpers { point, story_of }
import ./rules/pins { corners_of }
import ./rules/story { Story }
import ./rules/svg/files { bar, frame, home, sawtooth, squares, svg, target }

with test_tabs

fn add_from(tab: BrowserTab, name: Str, text: Str) {
  tab.add_file(name, "image/svg+xml", text)
  add_icon(tab, "From an SVG…")
  tab.type(css(".add-menu input[type=file]"), name)
}

const home_path =
  "M200 800L200 480L80 480L480 120L880 480L760 480L760 800L560 800L560 560L400 560L400 800Z"

test "a file is added as a new icon, in one step of Undo, and is saved" {
  tab = open_tab("/")
  add_from(tab, "home.svg", svg(home))
  expect tab.is_visible("home at 6.00 s") and tab.count(css(".add-menu")) == 0
  tab.click("Undo")
  expect tab.texts(css(".keyframe")) == ["Bowl", "Scooter", "House"] and tab.is_disabled("Undo")
  tab.click("Redo")
  tab.reload()
  expect tab.is_visible("home at 6.00 s") and paths(tab, "#keyframe-3") == [home_path]
  expect tab.attribute(css("#keyframe-3 .fill"), "fill") == "rgb(14 158 122)"
}

test "the arrow keys reach the menu's item" {
  tab = open_tab("/")
  tab.click("Add icon")
  for _ in 0..3 { tab.press("down") }
  expect tab.is_focused("From an SVG…")
}

test "a dot in a hole is painted last, on the page and in both exports" {
  tab = open_tab("/")
  add_from(tab, "target.svg", svg(target()))
  expect not tab.screen().contains("hidden")
  tab.click("target at 6.00 s")
  dot = paths(tab, "#frame").last() else ""
  expect dot.contains("480 360") and dot.contains("600 480")
  expect tab.attribute(css("#frame .fill:last-of-type"), "fill") == "rgb(0 0 0)"

  for control in ["Export", "Download", "Matched paths", "Download"] { tab.click(control) }
  [animated, matched] = tab.downloads() else panic("there should be two files")
  last_path = animated.text().cut_last_text("<path").1 else ""
  expect last_path.contains(";{dot}\"") and last_path.contains(";#000000\"")
  last_end = matched.text().cut_last_text(`"to"`).1 else ""
  expect last_end.contains(dot) and last_end.contains("#000000")
}

test "an outline that ends up hidden is imported, and the page says so" {
  tab = open_tab("/")
  add_from(tab, "target.svg", svg(target(more: "M11 11h2v2h-2z")))
  expect tab.is_visible("target.svg was imported, but 1 outline is hidden behind another tone.")
  expect saved(tab).keyframes[3].icon.outlines.size == 4
  tab.click("Draw")
  replace_from(tab, "again.svg", svg(target(more: "M10 10h1v1h-1zM12 12h1v1h-1z")))
  expect tab.is_visible("again.svg was imported, but 2 outlines are hidden behind another tone.")
}

test "a bar that's lost behind a hole is imported as it was, and both commands say so" {
  (more, tones) =
    each((bar(2, 20), "solid white solid"), (bar(8, 8), "solid white front"), ("", "solid white"))

  tab = open_tab("/")
  index = if each(false, true) {
    go_to_drawing(tab, "Bowl at 0.00 s")
    replace_from(tab, "bar.svg", svg(frame + more))
    0
  } else {
    add_from(tab, "bar.svg", svg(frame + more))
    3
  }

  expect saved(tab).keyframes[index].icon.outlines.map(it => it.tone.name).join(" ") == tones
  if more == bar(2, 20) {
    expect tab.is_visible("bar.svg was imported, but part of it is hidden behind white.")
  } else {
    expect not tab.screen().contains("hidden")
  }
}

test "a shape that's cut off by a viewBox that isn't square is imported whole, with no notice" {
  tab = open_tab("/")
  add_from(tab, "cut.svg", svg(`<circle cx="12" cy="6" r="10"/>`).replace("0 0 24 24", "0 0 24 12"))
  expect not tab.screen().contains("cut.svg")
  [circle] = saved(tab).keyframes[3].icon.outlines else panic("there should be one outline")
  corners = circle.corners.map(it => (it.x, it.y))
  expect corners.sorted() == [(80, 480), (480, 80), (480, 880), (880, 480)]
  for it in points_of(tab, "#keyframe-3") {
    expect F64(it.x - 480).hypot(F64(it.y - 480)).is_near(400.0, 1.0)
  }
}

test "a tint inside a hole is imported in the full color" {
  tab = open_tab("/")
  add_from(tab, "tint.svg", svg(frame + `<rect x="9" y="9" width="6" height="6" opacity=".3"/>`))
  expect saved(tab).keyframes[3].icon.outlines.map(it => it.tone) == [:solid, :white, :front]
  expect tab.attribute(css("#keyframe-3 .fill:last-of-type"), "fill") == "rgb(0 0 0)"
}

test "a refused file is named with its reason, by both commands, and changes nothing" {
  set_time_limit(120s)
  (text, reason) = each(
    ("hello", "It isn't a valid SVG."),
    (
      svg(`<circle cx="12" cy="12" r="9" fill="none" stroke="#000"/>`),
      "It's painted with a stroke. Outline the stroke, and save it again.",
    ),
    (
      svg(`<circle cx="12" cy="12" r="13"/>`),
      "It goes more than 2 units off the board. Keep its shapes inside the viewBox.",
    ),
    (svg(home + "<text>Home</text>"), "It uses text, which this page doesn't read."),
    (svg(squares(13)), "It needs over 12 outlines."),
    (svg(sawtooth(61)), "It needs over 60 corners in one outline."),
    (svg(home).pad_end(1_000_001), "It's over a million bytes."),
    ("<svg>{home}</svg>", "It has no size. Give it a viewBox, or a width and a height."),
    (svg(""), "It has no filled shape."),
  )

  // There's just one change, which has been undone.
  tab = open_tab("/")
  tab.type("Easing", "Steady")
  for control in ["Undo", "Draw"] { tab.click(control) }
  before = (tab.stored(:unsent, "story"), tab.texts(css(".keyframe")), paths(tab, "#board"))

  if each(false, true) {
    replace_from(tab, "new.svg", text)
  } else {
    add_from(tab, "new.svg", text)
  }

  expect tab.is_visible("new.svg wasn't imported. {reason}")
  expect (tab.stored(:unsent, "story"), tab.texts(css(".keyframe")), paths(tab, "#board")) == before
  expect tab.is_disabled("Undo") and not tab.is_disabled("Redo")
}

test "12 outlines or 60 corners are imported" {
  tab = open_tab("/")
  add_from(tab, "squares.svg", svg(squares(12)))
  add_from(tab, "saw.svg", svg(sawtooth(60)))
  expect saved(tab).keyframes[3].icon.outlines.size == 12
  expect saved(tab).keyframes[4].icon.outlines[0].corners.size == 60
}

test "a file isn't added if another tab fills the timeline while it's being chosen" {
  tab = open_with(story_of(List.filled(7, [])))
  tab.add_file("home.svg", "image/svg+xml", svg(home))
  tab.click("Add icon")
  full = story_of(List.filled(8, []))
  store(tab, full)
  tab.type(css(".add-menu input[type=file]"), "home.svg")
  expect tab.is_visible("home.svg wasn't imported. There can be up to 8 icons.")
  expect saved(tab) == full
}

const red_triangle = `<path fill="red" d="M12 3L22 21H2z"/>`

test "a replaced icon keeps its name, color and timing, and the pin that still has a corner" {
  tab = open_tab("/")
  add_from(tab, "home.svg", svg(home))
  for (index, x, y) in [(2, 480, 100), (3, 480, 120), (2, 180, 860), (3, 200, 800)] {
    icon = saved(tab).keyframes[index].icon
    (spot, _) = corners_of(icon).first_where(it => it.1 == point(x, y)) else panic("no such corner")
    press_corner(tab, icon.name, spot.outline + 1, spot.corner + 1)
  }

  tab.double_click("home at 6.00 s")
  tab.type("Rests (s)", "2")
  tab.click("Outline 1")
  before = saved(tab)
  replace_from(tab, "triangle.svg", svg(red_triangle))
  expect paths(tab, "#board") == ["M480 120L880 840L80 840Z"] and not tab.is_visible("Mirror")
  expect tab.is_visible("That removed 1 pin, which no longer fit.")
  keyframe = saved(tab).keyframes[3]
  expect (keyframe.icon.name[..], keyframe.frame, keyframe.rest) == ("home", 360, 120)
  expect keyframe.icon.color.hex() == "#0e9e7a"

  tab.click("House → home")
  expect tab.is_visible("Remove 1 pin")
  expect tab.attribute(css("#icon-second .pin"), "transform") == "translate(480 120) scale(1)"
  tab.click("Undo")
  expect saved(tab) == before and tab.is_visible("Remove 2 pins")
}

test "a refusal leaves the pen down, and one Undo takes back a replacement whatever the pen had" {
  set_time_limit(120s)
  count = each(2, 3)
  tab = open_drawing(Story.sample())
  tab.click("Pen")
  place_corners(tab, triangle[..count])
  replace_from(tab, "hello.svg", "hello")
  expect tab.count(css("#board .corner")) == count and tab.stored(:unsent, "story") is none

  replace_from(tab, "triangle.svg", svg(red_triangle))
  expect paths(tab, "#board") == ["M480 120L880 840L80 840Z"]
  tab.click("Undo")
  expect paths(tab, "#board").size == if count == 3 { 6 } else { 5 }
}

test "a long file name fits in its notice, and on both screens of a phone" {
  tab = open_tab("/")
  tab.resize(360, 740)
  name = "order_on_its_way_with_the_courier_24px_filled_rounded_final"
  add_from(tab, "{name}.svg", svg(target(more: "M11 11h2v2h-2z")))
  expect not tab.overflows_horizontally(css(".toasts"))
  tab.click("{name} at 6.00 s")
  for screen in ["Match", "Draw"] {
    tab.click(screen)
    expect not tab.overflows_horizontally(css(".desk"))
  }
}
