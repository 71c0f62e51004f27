import test_tabs { css }
import ./driver { open_with }
import ./rules/helpers { square, story_of, twisting_story }

with test_tabs

test "each format downloads the story as it is now" {
  tab = open_with(story_of([[square(0, 0, 100)], [square(200, 0, 100)]]))
  tab.type("Rests (s)", "1")
  tab.click("Export")
  expect tab.count(css("dialog .alert")) == 0
  tab.click("Download")
  tab.click("Matched paths")
  tab.click("Download")
  [svg, paths] = tab.downloads() else panic("there should be two files")
  expect svg.name == "order-status.svg" and svg.text().contains(`keyTimes="0;0.38462;0.76923;1"`)
  expect paths.name == "order-status-paths.json" and paths.text().contains(`"start": 1,`)
  expect paths.text().contains(`"d": "M200 0L300 0L300 100L200 100Z"`)
}

test "exporting warns of frames that are still twisted" {
  var story = twisting_story()
  story.keyframes[0].rest = 20
  story.keyframes[0].easing = :steady
  tab = open_with(story)
  tab.click("Export")
  expect tab.texts(css("dialog .alert")) == ["An outline is still twisted in 47 frames."]
}
