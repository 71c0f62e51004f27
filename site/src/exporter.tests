import test_tabs { css, open_tab }
import ./driver { click_at, open_with }
import ./rules/helpers { square, story_of, twisting_story }

with test_tabs

test "each format downloads the story as it is now" {
  tab = open_with(story_of([[square(0, 0, 100)], [square(200, 0, 100)]]))
  tab.type("Rests (s)", "1")
  tab.click("Export")
  expect tab.count(css("dialog .alert")) == 0
  tab.click("Download")
  tab.click("Matched paths")
  tab.click("Download")
  [svg, paths] = tab.downloads() else panic("there should be two files")
  expect svg.name == "order-status.svg" and svg.text().contains(`keyTimes="0;0.38462;0.76923;1"`)
  expect paths.name == "order-status-paths.json" and paths.text().contains(`"start": 1,`)
  expect paths.text().contains(`"d": "M200 0L300 0L300 100L200 100Z"`)
}

test "exporting warns of frames that are still twisted" {
  var story = twisting_story()
  story.keyframes[0].rest = 20
  story.keyframes[0].easing = :steady
  tab = open_with(story)
  tab.click("Export")
  expect tab.texts(css("dialog .alert")) == ["An outline is still twisted in 47 frames."]
}

test "the example in README.md gives the paths that it shows" {
  tab = open_tab("/")
  click_at(tab, "#icon-first", 100, 500)
  click_at(tab, "#icon-second", 60, 620)
  expect tab.is_visible("Bowl, outline 2, corner 1, pin 1")
  expect tab.is_visible("Scooter, outline 2, corner 1, pin 1")
  for target in ["Export", "Matched paths", "Download"] { tab.click(target) }
  [file] = tab.downloads() else panic("there should be one file")
  expect file.name == "order-status-paths.json"

  // README.md leaves out what's between these.
  start = [
    `{ "viewBox": "0 0 960 960", "duration": 4.6, "steps": [ { "from": "Bowl", "to": "Scooter",`,
    `"start": 0.6, "end": 2, "easing": "cubic-bezier(0.3333, 0, 0.6667, 1)", "outlines": [`,
  ].join(" ")
  var rest = file.text().words().list().join(" ")
  for piece in [
    start[..],
    `{ "points": 62, "from": { "d": "M100 500L107.6 500L115.2 500`,
    `Z", "fill": "#f06a2a" }, "to": { "d": "M60 620L62 592L69 564`,
    `Z", "fill": "#704ce2" } },`,
  ] {
    rest = rest.cut_text(piece).1 else panic("the file doesn't go on to {piece}")
  }
}
