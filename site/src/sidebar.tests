// The timing fields. The list of crossings is tested with the frame that it opens, in
// inspector.tests.
import test_tabs { css, open_tab, wait }
import ./driver { enter_in, first_melt }

with test_tabs

test "a rest that's out of range is brought back into it" {
  tab = open_tab("/")
  enter_in(tab, "Rests (s)", "-3")
  expect tab.value("Rests (s)") == "0" and first_melt(tab) == "melts for 2.00 s"
  enter_in(tab, "Rests (s)", "1e300")
  expect tab.value("Rests (s)") == "5" and first_melt(tab) == "melts for 0.20 s"
}

test "a rest that's cut short says how long it really is" {
  tab = open_tab("/")
  (icon, rest, note) = each(
    ("Bowl at 0.00 s", "5", "It rests for 1.8 s, to leave time to melt."),
    ("Scooter at 2.00 s", "1.85", "It rests for 1.8 s, to leave time to melt."),
    ("Bowl at 0.00 s", "1.8", ""),
    ("House at 4.00 s", "5", ""),
  )

  tab.click(icon)
  enter_in(tab, "Rests (s)", rest)
  expect tab.texts(css(".cut-short")).join("") == note and tab.value("Rests (s)") == rest
}

test "easing changes how far a morph has got" {
  tab = open_tab("/")
  tab.type("Playhead", "78")
  tab.type("Easing", "Ease in")
  expect tab.texts(css(".progress")) == ["25%"]
}

test "an easing that's chosen during playback goes to the icon that it was opened for" {
  tab = open_tab("/")
  tab.click("Play")
  tab.focus("Easing")
  wait(1s)
  tab.type("Easing", "Steady")
  tab.click("Bowl at 0.00 s")
  expect tab.value("Easing") == "steady"
}

test "a timing field has the same effect whether or not the story is playing" {
  (field, text) = each(("At (s)", "0.5"), ("Rests (s)", "1.5"), ("Easing", "Steady"))
  delay = each(1s, 3s)
  screens = ["paused", "playing"].map(name => {
    tab = open_tab("/", browser: name)
    if name == "playing" { tab.click("Play") }
    tab.focus(field)
    wait(delay)
    tab.type(field, text)
    wait(delay)
    tab.click(css("#keyframe-0"))
    tab.screen()
  })

  expect screens[0] == screens[1]
}

test "the last icon's rest sets how long the story is" {
  tab = open_tab("/")
  tab.click("House at 4.00 s")
  enter_in(tab, "Rests (s)", "2")
  expect tab.attribute("Playhead", "max") == "360" and not tab.is_visible("Easing")
}
