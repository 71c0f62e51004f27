import test_tabs { open_tab }

with test_tabs

test "Draw opens on the icon that's showing" {
  (frame, name) = each(("0", "Bowl"), ("100", "Scooter"), ("276", "House"))
  tab = open_tab("/")
  tab.type("Playhead", frame)
  tab.click("Draw")
  expect tab.value("Name") == name
}
