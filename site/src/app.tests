import test_tabs { css, open_tab }

with test_tabs

test "clicking and typing at random never breaks the page" {
  set_time_limit(120s)
  tab = open_tab("/")
  tab.run_random_steps(80)
  tab.reload()
  tab.click("Draw")
  tab.run_random_steps(80)
}

test "both screens fit a phone" {
  tab = open_tab("/")
  tab.resize(360, 740)
  for screen in ["Draw", "Match"] {
    tab.click(screen)
    for part in ["html", "header", ".desk", ".timeline"] {
      expect not tab.overflows_horizontally(css(part))
    }
  }
}
