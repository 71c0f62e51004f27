import test_tabs { css, open_tab, wait }

with test_tabs

test "the timeline lists each icon and how long it takes to melt" {
  tab = open_tab("/")
  expect tab.texts(css(".keyframe")) == ["Bowl", "Scooter", "House"]
  expect tab.texts(css(".melt")) == ["melts for 1.40 s", "melts for 1.40 s"]
  tab.click("Scooter at 2.00 s")
  expect tab.texts(css(".clock")) == ["2.00 s · frame 120"]
}

test "playing keeps time, starts again at the end, and stops when someone scrubs" {
  tab = open_tab("/")
  tab.type("Playhead", "0")
  tab.click("Play")
  wait(2s)
  expect (tab.value("Playhead").to_int() else 0) is 118..=120
  wait(3s)
  expect (tab.value("Playhead").to_int() else 0) is 21..=23
  tab.type("Playhead", "90")
  wait(1s)
  expect tab.texts(css(".clock")) == ["1.50 s · frame 90"] and tab.is_visible("Play")
}

test "stepping stops at each end" {
  tab = open_tab("/")
  tab.type("Playhead", "1")
  tab.click("Previous frame")
  tab.click("Previous frame")
  tab.click("Next frame")
  expect tab.value("Playhead") == "1"
  tab.type("Playhead", "276")
  tab.click("Next frame")
  expect tab.texts(css(".clock")) == ["4.60 s · frame 276"]
}

test "everything is placed to scale on the sample's five-second track" {
  tab = open_tab("/")
  tab.type("Playhead", "75")
  expect tab.attribute(css(".playhead"), "style") == "left: 25%;"
  expect tab.attribute(css(".scrubber"), "style") == "width: 92%;"
  expect tab.attribute("Scooter → House", "style") == "left: 52%; width: 28%;"
  expect tab.attribute("House at 4.00 s", "style") == "left: 80%;"
  expect tab.attribute(css(".ruler span", text: "3s"), "style") == "left: 60%;"
}
