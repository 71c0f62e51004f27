import html
import ./helpers { square, story_of }
import ./library { Starter }
import ./story { Story }

// A square slides to the right, and then shrinks away.
fn sliding() -> Story { story_of([[square(0, 0, 100)], [square(200, 0, 100)], []]) }

// The times and values of each animation of an attribute.
fn animations(svg: Str, attribute: Str) -> List<Text> {
  html.tokens(svg).filter_map(token => {
    :start(tag) = token else return none
    if tag.get("attributename") != attribute { return none }
    some("{tag.get("keytimes") else ""} {tag.get("values") else ""}")
  })
}

test "the matched paths have each step's times, shapes and colors" {
  paths = json.decode<Paths>(matched_paths(Film(sliding())))
  expect paths.duration == 4.6 and paths.view_box == "0 0 960 960"
  expect paths.steps.map(it => "{it.from} {it.start} {it.to} {it.end}")
    == ["A 0.6 B 2", "B 2.6 C 4"]
  expect paths.steps[0].easing == "cubic-bezier(0.3333, 0, 0.6667, 1)"
  expect paths.steps[0].outlines == [
    Pair {
      points: 4,
      from: End { d: "M0 0L100 0L100 100L0 100Z", fill: "#f06a2a" },
      to: End { d: "M200 0L300 0L300 100L200 100Z", fill: "#de3468" },
    },
  ]
  expect paths.steps[1].outlines[0].to.d == "M250 50L250 50L250 50L250 50Z"
}

test "paired paths have the same number of points, and include every drawn corner" (
  a: Starter,
  b: Starter,
) {
  pairs_out =
    json.decode<Paths>(matched_paths(Film(Story.of([a.icon(), b.icon()])))).steps[0].outlines
  for pair in pairs_out {
    expect stops_in(pair.from).size == pair.points and stops_in(pair.to).size == pair.points
  }

  (starts, ends) =
    (pairs_out.flat_map(it => stops_in(it.from)), pairs_out.flat_map(it => stops_in(it.to)))
  expect a.icon().outlines.all(outline => outline.corners.all(it => starts.has("{it.x} {it.y}")))
  expect b.icon().outlines.all(outline => outline.corners.all(it => ends.has("{it.x} {it.y}")))
}

fn stops_in(end: End) -> List<Text> { end.d[1..end.d.size - 1].split('L').list().map(it => "{it}") }

test "the animated SVG shows one step at a time, and rests between them" {
  var story = sliding()
  story.keyframes[2].rest = 60
  svg = animated_svg(Film(story))
  expect animations(svg, "visibility") == ["0;0.4 visible;hidden", "0;0.4 hidden;visible"]
  expect animations(svg, "fill") == [
    "0;0.12;0.4;1 #f06a2a;#f06a2a;#de3468;#de3468",
    "0;0.52;0.8;1 #de3468;#de3468;#704ce2;#704ce2",
  ]
  (from, to) = ("M0 0L100 0L100 100L0 100Z", "M200 0L300 0L300 100L200 100Z")
  expect animations(svg, "d")[0] == "0;0.12;0.4;1 {from};{from};{to};{to}"
}

test "an icon's name can't add markup to the SVG" {
  var story = sliding()
  story.keyframes[0].icon.name = "</title><script>&"
  expect animated_svg(Film(story))
    .contains("<title>&lt;/title&gt;&lt;script&gt;&amp;, B, C</title>")
}

test "a step in the middle is shown and hidden again, and each step has its own easing" {
  var story = sliding()
  _ = story.add(Starter.star.icon())
  story.keyframes[0].easing = :ease_in
  story.keyframes[3].rest = 120
  svg = animated_svg(Film(story))
  expect animations(svg, "visibility")[1] == "0;0.25;0.5 hidden;visible;hidden"
  expect svg.split_text("<g ")
    .list()[1]
    .contains(`keySplines="0 0 1 1;0.3333 0 0.6667 0.3333;0 0 1 1"`)
}

test "outlines are exported from the back to the front" {
  drawing = [square(0, 0, 10, tone: :white), square(0, 0, 20), square(0, 0, 30, tone: :soft)]
  paths = json.decode<Paths>(matched_paths(Film(story_of([drawing, drawing]))))
  expect paths.steps[0].outlines.map(it => it.from.fill) == ["#f9cab4", "#f06a2a", "#ffffff"]
}
