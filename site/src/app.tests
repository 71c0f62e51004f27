import test_tabs { css, open_tab, wait }
import ./driver { open_drawing, open_with }
import ./rules/apart { Apart }
import ./rules/helpers { largest_story }
import ./rules/keeping_apart { keep_apart }

with test_tabs

test "clicking and typing at random never breaks the page" {
  set_time_limit(120s)
  tab = open_tab("/")
  tab.run_random_steps(80)
  tab.reload()
  tab.click("Draw")
  tab.run_random_steps(80)
}

test "both screens fit a phone" {
  tab = open_tab("/")
  tab.resize(360, 740)
  for screen in ["Draw", "Match"] {
    tab.click(screen)
    for part in ["html", "header", ".desk", ".timeline"] {
      expect not tab.overflows_horizontally(css(part))
    }
  }
}

test "the largest story can be opened, edited, played and exported" {
  set_time_limit(120s)
  tab = open_drawing(largest_story())
  expect tab.count(css(".keyframe")) == 8
  tab.click("Outline 5")
  tab.press("down")
  tab.click("Match")
  expect tab.count(css(".pairs li")) == 12
  tab.click("Play")
  wait(200ms)
  tab.click("Export")
  tab.click("Download")
  expect tab.downloads()[0].text().split_text("<path").list().size == 1 + 7 * 12
}

test "in the largest story, every outline of a step can be kept apart" {
  set_time_limit(120s)
  var story = largest_story()
  for i in 1..12 { keep_apart(edit story, 0, Apart { from: i, to: i }) }
  tab = open_with(story)
  tab.click("Keep apart")
  expect tab.count(css(".pairs li")) == 24 and tab.count(css(".pairs em")) == 24
  tab.click("Export")
  tab.click("Download")
  expect tab.downloads()[0].text().split_text("<path").list().size == 1 + 8 * 12
}
