import test_tabs { css, open_tab }
import ./driver { open_with, paths }
import ./rules/helpers { polygon, square, story_of }

with test_tabs

test "the screen follows the playhead from one step to the next" {
  tab = open_tab("/")
  tab.click("Go to 1.30 s")
  expect tab.texts(css(".progress")) == ["50%"]
  expect tab.texts(css(".pairs strong"))
    == ["Melts", "Melts", "Melts", "Melts", "Melts", "Grows in"]
  expect tab.texts(css(".preview strong")) == ["Bowl"]
  tab.click("House at 4.00 s")
  expect tab.texts(css(".progress")) == ["100%"]
  expect tab.texts(css(".pairs strong")).count(it => it == "Shrinks away") == 3
  expect tab.texts(css(".preview small")) == ["Your order · 3 of 3"]
}

test "a square melts into a house by gaining one point, while a spare outline shrinks" {
  house = polygon([(300, 100), (500, 300), (500, 700), (100, 700), (100, 300)])
  tab = open_with(story_of([[square(100, 300, 400), square(700, 700, 80, tone: :soft)], [house]]))
  expect tab.texts(css(".pairs p")) == ["Melts 4 and 5 points, now 5 each", "Shrinks away 4 points"]
  tab.type("Playhead", "78")
  [spare, body] = paths(tab, "#frame") else panic("there should be two outlines")
  expect spare == "M720 720L760 720L760 760L720 760Z"
  for corner in ["100 300", "500 300", "500 700", "100 700", " 200"] {
    expect body.contains(corner)
  }

  expect (tab.attribute(css(".points"), "d") else "").split('M').list().size == 1 + 9
  expect (tab.attribute(css(".points"), "d") else "").ends_with(
    "M720 720h0M760 720h0M760 760h0M720 760h0"
  )
  tab.click("Travel")
  expect (tab.attribute(css(".travel"), "d") else "").contains("M700 700L740 740M780 700L740 740")
}

test "every drawing on the screen is of the step under the playhead" {
  tab = open_with(story_of([[square(0, 0, 100)], [square(200, 0, 100)], [square(200, 400, 100)]]))
  (second, third) = ("M200 0L300 0L300 100L200 100Z", "M200 400L300 400L300 500L200 500Z")
  halfway = "M200 200L300 200L300 300L200 300Z"
  tab.click("B → C")
  expect paths(tab, "#icon-first") == [second] and paths(tab, "#icon-second") == [third]
  expect paths(tab, "#frame") == [halfway] and paths(tab, ".preview") == [halfway]
  expect paths(tab, ".filmstrip > :nth-child(6)") == [halfway]
  expect paths(tab, ".pairs .paper:first-child") == [second]
  expect paths(tab, ".pairs .paper:last-of-type") == [third]
  expect paths(tab, "#keyframe-2") == [third]
  widths = [1, 2, 3].map(i => tab.attribute(css(".stages > :nth-child({i}) span"), "style") else "")
  expect widths == ["width: 100%;", "width: 100%;", "width: 50%;"]
  tab.click("B at 2.00 s")
  expect paths(tab, "#frame") == [second]
  tab.click("C at 4.00 s")
  expect paths(tab, "#frame") == [third]
}
