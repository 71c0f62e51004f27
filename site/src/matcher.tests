import test_tabs { css, open_tab }

with test_tabs

test "the screen follows the playhead from one step to the next" {
  tab = open_tab("/")
  tab.click("Go to 1.30 s")
  expect tab.texts(css(".progress")) == ["50%"]
  expect tab.texts(css(".pairs strong"))
    == ["Melts", "Melts", "Melts", "Melts", "Melts", "Grows in"]
  expect tab.texts(css(".preview strong")) == ["Bowl"]
  tab.click("House at 4.00 s")
  expect tab.texts(css(".progress")) == ["100%"]
  expect tab.texts(css(".pairs strong")).count(it => it == "Shrinks away") == 3
  expect tab.texts(css(".preview small")) == ["Your order · 3 of 3"]
}
