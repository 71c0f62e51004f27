import test_tabs { BrowserTab, css }
import ./driver {
  add_icon, at_seconds, click_at, drag_through, enter_in, hold_through, open_drawing, outline_count,
  paths, place_corners, saved, store, triangle, triangle_path,
}
import ./rules/helpers { square, story_of }
import ./rules/story { Story }

with test_tabs

fn open_blank(tool_name: Str) -> BrowserTab {
  tab = open_drawing(story_of([[], []]))
  tab.click(tool_name)
  tab
}

test "the pen closes an outline at its first corner, and a double click is only one corner" {
  tab = open_blank("Pen")
  expect tab.count(css(".blank")) == 1
  place_corners(tab, [(203, 198), (600, 200), (600, 200)])
  expect tab.is_disabled("Close outline")
  place_corners(tab, [(400, 600), (212, 210)])
  expect paths(tab, "#board") == [triangle_path]
  expect tab.attribute("Select", "aria-pressed") == "true" and tab.count(css(".corner")) == 3
}

test "a look at the Match screen closes the pen's outline, as a step that can be undone" {
  tab = open_blank("Pen")
  place_corners(tab, triangle)
  tab.click("Match")
  expect paths(tab, "#icon-first") == [triangle_path]
  tab.click("Undo")
  expect paths(tab, "#icon-first") == []
}

// The ways to get distracted while the pen is down.
type Distraction =
  | key(Text)
  | button(Text)
  | add_icon
  | move_another_past
  | move_this_past
  | remove_and_undo
  | restart_and_undo

fn wander_off(tab: BrowserTab, way: Distraction) {
  match way {
    :key(key) => tab.press(key)
    :button(label) => tab.click(label)
    :add_icon => add_icon(tab, "Blank")
    :move_another_past => drag_through(tab, at_seconds(tab, [2.0, 0.0]), target: css(".lane"))
    :move_this_past => enter_in(tab, "At (s)", "9")
    :remove_and_undo => for target in ["Remove this icon", "Undo"] { tab.click(target) }
    :restart_and_undo => for target in ["Project", "Start from the sample", "Replace", "Undo"] {
      tab.click(target)
    }
  }
}

test "however the pen is left, its outline ends up in the icon that it was begun on" {
  set_time_limit(120s)
  way = each(
    Distraction.key("p"),
    :key("m"),
    :button("Select"),
    :button("Circle"),
    :button("B at 2.00 s"),
    :button("B → C"),
    :add_icon,
    :move_another_past,
    :move_this_past,
    :remove_and_undo,
    :restart_and_undo,
  )

  var story = story_of([[], [], []])
  _ = story.move(0, 60)
  tab = open_drawing(story)
  tab.click("Pen")
  place_corners(tab, triangle)
  wander_off(tab, way)
  expect paths(tab, `.keyframe[aria-label^="A at"]`) == [triangle_path]
  expect tab.count(css(".keyframe .fill")) == 1
}

// Each way in which the story can change under the pen. The last four are another tab's doing.
type Upset = redo | pass | remove | add | moved | removed | renamed | replaced

fn upset(tab: BrowserTab, way: Upset, take story: Story, index: Size) {
  match way {
    :redo => return tab.press("ctrl+shift+z")
    :remove => return tab.click("Remove this icon")
    :add => return wander_off(tab, :add_icon)
    :pass => return wander_off(tab, :move_another_past)
    :moved => _ = story.move(index, if index == 0 { 180 } else { 0 })
    :removed => story.remove(index)
    :renamed => story.keyframes[index].icon.name = "Renamed"
    :replaced => story = Story.blank()
  }

  store(tab, story)
}

test "whatever changes the story under the pen, its corners never end up on another icon" {
  set_time_limit(120s)
  (way, placed) = (each(Upset.all), each(2, 3))
  var story = story_of([[], [], []])
  _ = story.move(0, 60)

  // An icon that's added goes in before one that's at the very end.
  index = if way == :add { story.move(2, 1800) } else { 0 }
  tab = open_drawing(story)
  if way == :redo {
    wander_off(tab, :move_this_past)
    tab.click("Undo")
  }

  for target in [css("#keyframe-{index}"), "Pen"] { tab.click(target) }
  place_corners(tab, triangle[..placed])
  upset(tab, way, story, index)
  place_corners(tab, triangle[placed..])
  tab.click("Select")

  owners: List<Text> = match way {
    :redo | :moved => ["A"]
    :renamed => ["Renamed"]
    :pass if placed == 3 => ["A"]
    :add if placed == 3 => ["C"]
    else => []
  }

  expect tab.texts(css(".keyframe:has(.fill)")) == owners
}

test "the page says so if another tab removes the icon under the pen, and drops its corners" {
  tab = open_drawing(Story.sample())
  tab.click("Pen")
  place_corners(tab, [(40, 40), (200, 40)])
  expect tab.count(css("#board .corner")) == 2
  open_drawing(Story.sample()).click("Remove this icon")
  expect tab.is_visible("The icon that you were drawing on has gone, with its unfinished outline.")
  expect tab.count(css("#board .corner")) == 0
  expect outline_count(tab, "Scooter at 2.00 s") == 6 and outline_count(tab, "House at 4.00 s") == 3
}

// The Bowl's move past the Scooter is there to redo, and the pen has three corners on the Bowl.
fn draw_after_undo() -> BrowserTab {
  tab = open_drawing(Story.sample())
  enter_in(tab, "At (s)", "3")
  for target in ["Undo", "Bowl at 0.00 s", "Pen"] { tab.click(target) }
  place_corners(tab, triangle)
  tab
}

test "Redo and its shortcut do nothing while the pen has corners on the board" {
  tab = draw_after_undo()
  expect tab.is_disabled("Redo")
  before = tab.screen()
  tab.press("ctrl+shift+z")
  expect tab.screen() == before
  tab.click("Select")
  expect outline_count(tab, "Bowl at 0.00 s") == 6 and outline_count(tab, "Scooter at 2.00 s") == 6
}

test "Redo works again once the pen's corners are discarded or taken back" {
  tab = draw_after_undo()
  for key in each("escape", "ctrl+z ctrl+z ctrl+z").words() {
    expect tab.is_disabled("Redo")
    tab.press(key)
  }

  tab.click("Redo")
  expect outline_count(tab, "Bowl at 3.00 s") == 5
}

test "the pen is refused at its first corner if there's no room for its outline" {
  tab = open_drawing(story_of([List.filled_by(12, i => square(i * 60, 0, 40)), []]))
  tab.click("Pen")
  click_at(tab, "#board", 200, 200)
  expect tab.count(css(".corner")) == 0 and tab.is_visible("An icon can have up to 12 outlines.")
}

test "the pen's 60th corner closes its outline, which then takes no more" {
  set_time_limit(120s)
  tab = open_drawing(Story.sample())
  tab.click("Pen")
  zigzag = List.filled_by(40, i => (80 + 20 * i, 100 + i % 2 * 60))
  corners = zigzag + List.filled_by(20, i => (860 - 40 * i, 300))
  place_corners(tab, corners[..59])
  expect outline_count(tab, "Bowl at 0.00 s") == 5
  place_corners(tab, corners[59..])
  expect outline_count(tab, "Bowl at 0.00 s") == 6
  expect tab.attribute("Select", "aria-pressed") == "true"
  for key in ["]", "a"] { tab.press(key) }
  expect tab.is_visible("An outline can have up to 60 corners.")
  expect saved(tab).keyframes[0].icon.outlines[5].corners.size == 60
}

test "a half-drawn outline doesn't follow to another icon" {
  tab = open_blank("Pen")
  place_corners(tab, triangle)
  expect tab.is_visible("Close outline")
  tab.click("B at 2.00 s")
  expect not tab.is_visible("Close outline") and tab.count(css(".sketch")) == 0
}

test "a box snaps to the grid unless that's turned off, and a mere click draws nothing" {
  tab = open_blank("Box")
  click_at(tab, "#board", 500, 500)
  expect tab.is_disabled("Undo")
  drag_through(tab, [(507, 395), (104, 206)])
  tab.click("Snap")
  tab.click("Box")
  drag_through(tab, [(607, 605), (704, 706)])
  expect paths(tab, "#board")
    == ["M100 200L500 200L500 400L100 400Z", "M607 605L704 605L704 706L607 706Z"]
}

test "a circle is dragged out from its middle" {
  tab = open_blank("Circle")
  drag_through(tab, [(400, 400), (520, 560)])
  for point in ["M400 200L", "L600 400L", "L400 600L", "L200 400L"] {
    expect paths(tab, "#board")[0].contains(point)
  }
}

test "a freehand stroke is closed when it's let go" {
  tab = open_blank("Freehand")
  hold_through(tab, [(200, 200), (400, 200), (600, 200), (600, 400), (600, 600), (400, 400)])
  expect paths(tab, "#board") == [] and tab.count(css(".sketch")) == 1
  tab.pointer_up()
  expect paths(tab, "#board") == ["M200 200L600 200L600 600Z"]
}

test "an interrupted stroke is dropped" {
  tab = open_blank("Box")
  hold_through(tab, [(200, 200), (500, 400)], by: :finger)
  tab.cancel_touch()
  expect tab.count(css(".sketch")) == 0 and tab.is_disabled("Undo")
}

test "a thirteenth outline is refused, with the reason" {
  tab = open_drawing(story_of([List.filled_by(12, i => square(i * 60, 0, 40)), []]))
  tab.click("Box")
  expect tab.is_visible("This icon is full. Delete an outline to make room for another.")
  drag_through(tab, [(200, 200), (500, 500)])
  expect paths(tab, "#board").size == 12 and tab.is_visible("An icon can have up to 12 outlines.")
}
