// Opening the page on a story of a test's own, and reading it back.
import json
import test_tabs { BrowserTab, css, open_tab }
import ./rules/story { Story }

pub fn open_with(story: Story) -> BrowserTab {
  tab = open_tab("/")
  tab.store(:local, "story", json.encode(story))
  tab.reload()
  tab
}

// The path of each outline in one of the page's drawings, from the back to the front.
pub fn paths(tab: BrowserTab, drawing: Str) -> List<Text> {
  List.filled_by(tab.count(css("{drawing} .fill")), i => {
    tab.attribute(css("{drawing} .fill:nth-of-type({i + 1})"), "d") else ""
  })
}

pub fn click_at(tab: BrowserTab, board: Str, x: Int, y: Int) {
  tab.point_at(css(board), F64(x), F64(y))
  tab.pointer_down()
  tab.pointer_up()
}
