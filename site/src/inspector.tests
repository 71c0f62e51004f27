import test_tabs { css, open_tab, wait }
import ./driver { open_drawing, open_with, place_corners }
import ./rules/helpers {
  bow_tie, briefly_twisting_story, spinning_story, square, story_of, twisting_story,
}
import ./rules/story { Story }

with test_tabs

test "the sample is given the all-clear" {
  tab = open_tab("/")
  expect tab.texts(css(".all-clear")) == ["No outline crosses itself in any of the 277 frames."]
  expect tab.count(css(".twist")) == 0 and tab.count(css(".verdict")) == 0
}

test "frames that are inside out are listed and marked, until the pins that cause it go" {
  var story = twisting_story()
  story.keyframes[0].rest = 20
  story.keyframes[0].easing = :steady
  tab = open_with(story)
  expect tab.texts(css("aside .twist")) == ["A → B Frames 40 to 86"]
  expect tab.count(css(".filmstrip .twisted")) == 5

  // The track is three seconds long, so frame 40 is two ninths of the way along it.
  expect (tab.attribute(css(".ruler .twist"), "style") else "").contains("left: 22.222%")
  tab.click(css("aside .twist"))
  expect tab.value("Playhead") == "63" and tab.texts(css(".verdict")) == ["Turned inside out"]
  tab.type("Playhead", "87")
  expect tab.count(css(".verdict")) == 0
  tab.click("Remove 4 pins")
  expect tab.count(css(".twist")) == 0 and tab.count(css(".all-clear")) == 1
}

test "a twist between two frames is shown at the first, and the export warns of it" {
  tab = open_with(briefly_twisting_story())
  expect tab.texts(css("aside .twist")) == ["A → B Frame 113"]
  tab.click(css("aside .twist"))
  expect tab.texts(css(".verdict")) == ["Turned inside out just after this frame"]
  expect tab.attribute(css("#frame .twisted"), "d")
    == "M309.12 455.04L317.6 455.04L317.6 454.4L309.12 454.4Z"
  tab.click("Export")
  expect tab.texts(css("dialog .alert")) == ["An outline is still twisted in 1 frame."]
}

test "an outline that collapses on the way says so" {
  tab = open_with(spinning_story(square(300, 300, 200)))
  tab.click(css("aside .twist"))
  expect tab.texts(css(".verdict")) == ["Collapses to a point"]
}

test "a crossing is ringed where it is" {
  tab = open_with(story_of([[bow_tie()], []]))
  tab.type("Playhead", "78")
  expect tab.texts(css(".verdict")) == ["Crosses itself at 1 spot"]

  // The knot is drawn at 100, and has shrunk halfway to the outline's middle, at 150.
  expect tab.attribute(css(".crossing"), "cx") == "125"
    and tab.attribute(css(".crossing"), "cy") == "125"
}

test "a crossing's ring keeps its size on the screen when zoomed in" {
  tab = open_with(story_of([[bow_tie()], []]))
  expect tab.attribute(css(".crossing"), "r") == "46"
  tab.click("Zoom in")
  wait(1s)
  expect tab.attribute(css(".crossing"), "r") == "23"
}

fn to_mend(name: Str) -> Text {
  "{name} has an outline that's drawn crossing itself. Mend the drawing on the Draw screen."
}

const to_pin =
  "pin two corners beside it that belong together, or remove a pin that pulls it round."

test "the advice for an outline that's drawn crossing itself is to mend it, and not to pin" {
  tab = open_drawing(Story.sample())
  tab.click("Pen")
  place_corners(tab, [(200, 200), (600, 600), (600, 200), (200, 600)])
  tab.click("Match")
  tab.type("Playhead", "0")
  expect tab.texts(css(".advice")) == [to_mend("Bowl")]
}

test "the advice names the icon that's drawn crossing itself, and not its neighbors" {
  var drawings = List.filled(3, [square(0, 0, 300)].list())
  crossed = each(0..3)
  drawings[crossed] = [bow_tie()]
  tab = open_with(story_of(drawings))
  expect tab.texts(css(".advice")) == [to_mend(["A", "B", "C"][crossed])]
}

test "pins are still advised for a twist between two sound drawings" {
  var story = twisting_story()
  expect open_with(story).texts(css(".advice")) == ["To untangle one, {to_pin}"]
  story.keyframes[1].icon.outlines.push(bow_tie())
  expect open_with(story).texts(css(".advice")) == [to_mend("B"), "To untangle any other, {to_pin}"]
}
