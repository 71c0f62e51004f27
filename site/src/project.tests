import test_tabs { BrowserTab, css, open_tab }
import ./driver {
  drag_through, enter_in, open_drawing, open_project, open_with, paths, peak, place_corners,
  triangle, triangle_path,
}
import ./rules/helpers { flattened_story, point, twisting_story }

with test_tabs

fn choose(tab: BrowserTab, item: Str) {
  tab.click("Project")
  tab.click(item)
}

test "a saved project opens again with its pins, and starting afresh can be undone" {
  tab = open_with(twisting_story())
  choose(tab, "Save the project")
  choose(tab, "Start from blank")
  answer(tab, "Replace")
  expect tab.texts(css(".keyframe")) == ["Icon 1", "Icon 2"] and tab.value("Name") == "Icon 1"
  choose(tab, "Start from the sample")
  open_project(tab, "mine.json", tab.downloads()[0].body)
  expect tab.texts(css(".keyframe")) == ["A", "B"] and tab.is_visible("Remove 4 pins")
  tab.click("Undo")
  expect tab.texts(css(".keyframe")) == ["Bowl", "Scooter", "House"]
}

test "a file that breaks the rules is refused, and nothing changes" {
  tab = open_tab("/")
  crowded = json.encode(Story.sample()).replace(`"frame":120`, `"frame":1`)
  open_project(tab, "crowded.json", crowded)
  expect tab.is_visible("crowded.json isn't a project that was saved from this page.")
  expect tab.is_disabled("Undo")
}

test "a flattened arc is made shallower, and the page says so, however its story arrives" {
  tab = open_tab("/")
  old_story = json.encode(flattened_story())
  match each("file", "save", "older save", "other tab") {
    "file" => open_project(tab, "old.json", old_story)
    "other tab" => tab.store(:unsent, "story", old_story)
    way => {
      tab.store(if way == "save" { :unsent } else { :local }, "story", old_story)
      tab.reload()
    }
  }

  expect peak(tab, "#keyframe-0") == [point(450, 0)]
  expect first_icon(tab)[0].starts_with("M200 100L")
  expect first_icon(tab)[0].ends_with("L700 100L700 600L200 600Z")
  expect tab.is_visible("Changed 1 arc that ran off the board, by making it shallower.")
}

test "only the arcs that were off the board are counted, and not until their file is agreed to" {
  // These two are a quarter of a unit over the edge, and exactly on it.
  var story = flattened_story()
  story.keyframes[0].icon.outlines[0].corners[0].bend = 401
  story.keyframes[0].icon.outlines[0].corners[3].bend = 800
  tab = open_with(story)
  expect not tab.screen().contains("ran off the board")

  story.keyframes[1].icon.outlines = List.filled(2, flattened_story().keyframes[0].icon.outlines[0])
  open_project(tab, "old.json", json.encode(story))
  expect not tab.screen().contains("ran off the board")
  answer(tab, "Replace")
  expect tab.is_visible("Changed 2 arcs that ran off the board, by making them shallower.")
  tab.reload()
  expect not tab.screen().contains("ran off the board")
  choose(tab, "Save the project")
  for edit outline in story.keyframes[1].icon.outlines { outline.corners[0].bend = 400 }
  expect json.decode<Story>(tab.downloads()[0].text()) == story
}

const box = "M200 100L700 100L700 400L200 400Z"

// Goes from the untouched sample to a blank story, and draws a box in it.
fn draw_box() -> BrowserTab {
  tab = open_tab("/")
  choose(tab, "Start from blank")
  expect not is_asking(tab)
  tab.click("Box")
  drag_through(tab, [(200, 100), (700, 400)])
  tab
}

fn is_asking(tab: BrowserTab) -> Bool { tab.is_visible("Replace your work?") }

fn answer(tab: BrowserTab, choice: Str) { tab.click(css("dialog button", text: choice)) }

fn first_icon(tab: BrowserTab) -> List<Text> { paths(tab, "#keyframe-0") }

test "the page asks before the sample replaces a drawing, and Cancel keeps it" {
  tab = draw_box()
  choose(tab, "Start from the sample")
  expect is_asking(tab)
  answer(tab, "Cancel")
  tab.reload()
  expect first_icon(tab) == [box]
}

test "a copy that's saved first opens again, with no question on the sample" {
  tab = draw_box()
  choose(tab, "Start from the sample")
  answer(tab, "Save a copy first")
  [file] = tab.downloads() else panic("there should be one download")
  expect file.name == "order-status-project.json"
  expect tab.texts(css(".keyframe")) == ["Bowl", "Scooter", "House"] and not is_asking(tab)
  tab.reload()
  open_project(tab, "mine.json", file.body)
  expect not is_asking(tab) and first_icon(tab) == [box]
}

test "a file is only asked about if it's a project, and Undo takes back Replace" {
  tab = draw_box()
  open_project(tab, "hello.json", "hello")
  expect tab.is_visible("hello.json isn't a project that was saved from this page.")
  expect not is_asking(tab) and first_icon(tab) == [box]
  tab.press("escape")
  open_project(tab, "theirs.json", json.encode(twisting_story()))
  expect tab.has_text(css("dialog"), "theirs.json would take the place of yours")
  answer(tab, "Replace")
  expect tab.texts(css(".keyframe")) == ["A", "B"] and tab.downloads().is_empty()
  tab.click("Undo")
  expect first_icon(tab) == [box]
}

fn open_pen(corners: [(Int, Int)]) -> BrowserTab {
  tab = open_drawing(Story.sample())
  for target in ["Snap", "Pen"] { tab.click(target) }
  place_corners(tab, corners)
  tab
}

test "the copy has the pen's outline, and is what \"Save the project\" gives" {
  tab = open_pen(triangle)
  choose(tab, "Start from blank")
  answer(tab, "Save a copy first")
  tab.click("Undo")
  expect first_icon(tab).has(triangle_path)
  choose(tab, "Save the project")
  expect tab.downloads()[0].body == tab.downloads()[1].body
}

test "corners that wouldn't make an outline aren't asked about, and don't get in Undo's way" {
  tab = open_pen(each(triangle[..2].list(), [(200, 200), (208, 200), (204, 208)]))
  choose(tab, "Start from blank")
  expect not is_asking(tab) and tab.texts(css(".keyframe")) == ["Icon 1", "Icon 2"]
  tab.click("Undo")
  expect tab.texts(css(".keyframe")) == ["Bowl", "Scooter", "House"]
}

test "the shortcuts do nothing behind the question, and Enter cancels it" {
  tab = open_pen(triangle)
  before = all_work(tab)
  choose(tab, "Start from blank")
  for key in ["ctrl+z", "backspace", "m", "enter"] { tab.press(key) }
  expect not is_asking(tab) and all_work(tab) == before
}

test "the copy has a change that another tab made while the question was open" {
  tab = open_with(twisting_story())
  choose(tab, "Start from blank")
  open_tab("/").type("Easing", "Steady")
  answer(tab, "Save a copy first")
  expect json.decode<Story>(tab.downloads()[0].text()).keyframes[0].easing == :steady
}

// The least that makes a story someone's own. The pen's outline isn't in the save yet.
type Work = renamed_sample | retimed_blank | pen_on_sample

fn begin_with(work: Work) -> BrowserTab {
  if work == :pen_on_sample { return open_pen(triangle) }
  tab = open_tab("/")
  if work == :renamed_sample {
    tab.click("Draw")
    enter_in(tab, "Name", "Soup")
  } else {
    choose(tab, "Start from blank")
    tab.type("Easing", "Steady")
  }

  tab
}

fn use_menu(tab: BrowserTab, item: Str) {
  if item == "Open a project…" {
    open_project(tab, "theirs.json", json.encode(twisting_story()))
  } else {
    choose(tab, item)
  }
}

// What's saved, what's shown, the pen's corners, and whether there's anything to undo or redo.
fn all_work(tab: BrowserTab) -> (Text?, List<Text>, Int, Bool, Bool) {
  (
    tab.stored(:unsent, "story"),
    tab.texts(css(".keyframe")) + paths(tab, "#board"),
    tab.count(css("#board .corner")),
    tab.is_disabled("Undo"),
    tab.is_disabled("Redo"),
  )
}

// The items are read from the menu, so that one which is added later is tried too.
test "nothing in the Project menu touches someone's own story until they agree" {
  set_time_limit(120s)
  tab = begin_with(each(Work.renamed_sample, Work.retimed_blank, Work.pen_on_sample))
  before = all_work(tab)
  tab.click("Project")
  items = tab.texts(css(".project-menu button"))
  tab.click("Project")
  expect items.size >= 4
  for item in items {
    for is_by_key in [false, true] {
      use_menu(tab, item)
      if is_asking(tab) {
        if is_by_key { tab.press("escape") } else { answer(tab, "Cancel") }
      }

      expect not is_asking(tab)
      expect all_work(tab) == before
    }
  }
}
