import codec
import html
import sha256
import ./apart { Apart }
import ./helpers { polygon, square, story_of }
import ./library { Starter }
import ./keeping_apart { keep_apart }
import ./matching { complete }
import ./picture { of_frame, of_phase }
import ./playback { Playback, Seen, color_numbers, eased, path_numbers, still_of, view_box_of }
import ./story { Keyframe, Phase, Rest, Story }
import ./timing { Easing }

// A square slides to the right, and then shrinks away.
fn sliding() -> Story { story_of([[square(0, 0, 100)], [square(200, 0, 100)], []]) }

// The times and values of each animation of an attribute.
fn animations(svg: Str, attribute: Str) -> List<Text> {
  html.tokens(svg).filter_map(token => {
    :start(tag) = token else return none
    if tag.get("attributename") != attribute { return none }
    some("{tag.get("keytimes") else ""} {tag.get("values") else ""}")
  })
}

test "the matched paths have each step's times, shapes and colors" {
  paths = json.decode<Paths>(matched_paths(Film(sliding())))
  expect paths.duration == 4.6 and paths.view_box == "0 0 960 960"
  expect paths.steps.map(it => "{it.from} {it.start} {it.to} {it.end}")
    == ["A 0.6 B 2", "B 2.6 C 4"]
  expect paths.steps[0].easing == "cubic-bezier(0.3333, 0, 0.6667, 1)"
  expect paths.steps[0].outlines == [
    Pair {
      points: 4,
      from: End { d: "M0 0L100 0L100 100L0 100Z", fill: "#f06a2a" },
      to: End { d: "M200 0L300 0L300 100L200 100Z", fill: "#de3468" },
    },
  ]
  expect paths.steps[1].outlines[0].to.d == "M250 50L250 50L250 50L250 50Z"
}

test "paired paths have the same number of points, and include every drawn corner" (
  a: Starter,
  b: Starter,
) {
  pairs_out =
    json.decode<Paths>(matched_paths(Film(Story.of([a.icon(), b.icon()])))).steps[0].outlines
  for pair in pairs_out {
    expect stops_in(pair.from).size == pair.points and stops_in(pair.to).size == pair.points
  }

  (starts, ends) =
    (pairs_out.flat_map(it => stops_in(it.from)), pairs_out.flat_map(it => stops_in(it.to)))
  expect a.icon().outlines.all(outline => outline.corners.all(it => starts.has("{it.x} {it.y}")))
  expect b.icon().outlines.all(outline => outline.corners.all(it => ends.has("{it.x} {it.y}")))
}

fn stops_in(end: End) -> List<Text> { end.d[1..end.d.size - 1].split('L').list().map(it => "{it}") }

test "the animated SVG shows one step at a time, and rests between them" {
  var story = sliding()
  story.keyframes[2].rest = 60
  svg = animated_svg(Film(story))
  expect animations(svg, "visibility") == ["0;0.4 visible;hidden", "0;0.4 hidden;visible"]
  expect animations(svg, "fill") == [
    "0;0.12;0.4;1 #f06a2a;#f06a2a;#de3468;#de3468",
    "0;0.52;0.8;1 #de3468;#de3468;#704ce2;#704ce2",
  ]
  (from, to) = ("M0 0L100 0L100 100L0 100Z", "M200 0L300 0L300 100L200 100Z")
  expect animations(svg, "d")[0] == "0;0.12;0.4;1 {from};{from};{to};{to}"
}

test "an icon's name can't add markup to the SVG" {
  var story = sliding()
  story.keyframes[0].icon.name = "</title><script>&"
  expect animated_svg(Film(story))
    .contains("<title>&lt;/title&gt;&lt;script&gt;&amp;, B, C</title>")
}

test "a step in the middle is shown and hidden again, and each step has its own easing" {
  var story = sliding()
  _ = story.add(Starter.star.icon())
  story.keyframes[0].easing = :ease_in
  story.keyframes[3].rest = 120
  svg = animated_svg(Film(story))
  expect animations(svg, "visibility")[1] == "0;0.25;0.5 hidden;visible;hidden"
  expect svg.split_text("<g ")
    .list()[1]
    .contains(`keySplines="0 0 1 1;0.3333 0 0.6667 0.3333;0 0 1 1"`)
}

test "outlines are exported from the back to the front" {
  drawing = [
    square(0, 0, 5, tone: :front),
    square(0, 0, 10, tone: :white),
    square(0, 0, 20),
    square(0, 0, 30, tone: :soft),
  ]
  paths = json.decode<Paths>(matched_paths(Film(story_of([drawing, drawing]))))
  expect paths.steps[0].outlines.map(it => it.from.fill)
    == ["#f9cab4", "#f06a2a", "#ffffff", "#f06a2a"]
  expect paths.steps[0].outlines[3].from.d == "M0 0L5 0L5 5L0 5Z"
}

// The page wrote these two before it had a Front tone.
const old_project: [u8] = embed "golden/three_tones.json"
const old_paths: [u8] = embed "golden/three_tones_paths.json"

test "a project from before the Front tone opens as it was, and exports the same paths" {
  story = json.decode<Story>(old_project)
  expect json.encode(story).bytes == old_project.trim()
  expect json.decode<Paths>(matched_paths(Film(story))) == json.decode<Paths>(old_paths)
}

// The digest is of what the page wrote before outlines could be kept apart.
test "with nothing kept apart, each pair of ready-made icons is saved and exported as it was" {
  set_time_limit(120s)
  var written = ""
  for a in Starter.all {
    for b in Starter.all {
      film = Film(Story.of([a.icon(), b.icon()]))
      written.add(matched_paths(film) + animated_svg(film) + json.encode(film.story))
    }
  }

  expect codec.hex(sha256.sha256(written))
    == "60aab815ec0da7dcb25d50753c7f58f07045b22d2476176ff5130a31e132f5b9"
}

// The SVG's times are rounded, by up to this many seconds in the longest story.
const time_error = 0.00023

// `slack` is a part of the whole way, across the board or from black to white. The page also cuts a
// color to whole numbers twice, once as it blends and once for a soft tone.
fn expect_alike(shown: [Seen], fills: [Fill], slack: F64) {
  expect shown.size == fills.size
  for i, fill in fills {
    expect largest_gap(shown[i].numbers, path_numbers(fill.path)) <= 960.0 * slack + 1e-6
    expect largest_gap(shown[i].color, color_numbers(fill.color.hex()))
      <= if slack == 0.0 { 0.0 } else { 255.0 * slack + 2.0 }
  }
}

fn largest_gap(a: [F64], b: [F64]) -> F64 {
  expect a.size == b.size
  var largest = 0.0
  for i in 0..a.size { largest = max(largest, (a[i] - b[i]).abs()) }
  largest
}

// The page rounds progress by up to a thousandth, and a spline's numbers are rounded too. No easing
// goes more than twice as fast as a steady one.
fn slack_in(story: Story, step: Size) -> F64 {
  melt = seconds(story.keyframes[step + 1].frame - story.melts_at(step))
  0.0011 + 2.0 * (2.0 * time_error) / melt
}

// Looks just after the frame begins, since a hand-over may have been rounded to be a little late.
fn expect_same_frame(film: Film, svg: Playback, frame: Int) {
  step = film.story.phase_at(frame).step
  is_melting = film.story.melts_at(step) <= frame < film.story.keyframes[step + 1].frame
  slack = if is_melting { slack_in(film.story, step) } else { 0.0 }
  expect_alike(svg.at(seconds(frame) + time_error), of_frame(film, frame), slack)
}

// The SVG begins again as the last icon's rest ends, so that instant is left to its next loop.
fn expect_same_film(story: Story, every_nth: Int = 1) {
  film = Film(story)
  svg = Playback(animated_svg(film))
  for frame in 0..story.length() by every_nth { expect_same_frame(film, svg, frame) }
  for step in 0..story.step_count() {
    (start, end) = (story.melts_at(step), story.keyframes[step + 1].frame)
    for frame in [story.keyframes[step].frame, start, start + 1, end - 1, end] {
      expect_same_frame(film, svg, frame)
    }

    // Right up to a hand-over, the step that's ending is the only one to be seen.
    arrived = of_phase(film, Phase { step, progress: complete })
    expect_alike(svg.at(seconds(end) - time_error), arrived, slack_in(story, step))
  }
}

test "the SVG plays every frame of the sample as the page does" { expect_same_film(Story.sample()) }

test "with both steams kept apart from the wheels, both exports shrink and grow them" {
  var story = Story.sample()
  for i in [2, 3] { keep_apart(edit story, 0, Apart { from: i, to: i }) }
  [first, second] = paths_of(Film(story)).steps else panic("there should be two steps")
  expect first.outlines.size == 8
  (ends, starts) = (first.outlines.map(it => it.to), first.outlines.map(it => it.from))
  expect ends.filter_map(only_stop) == ["380 180", "580 180"]
  expect starts.filter_map(only_stop) == ["220 740", "780 740", "780 740"]
  expect second == paths_of(Film(Story.sample())).steps[1]
  expect_same_film(story)
}

// Where a path is, if it's a single point.
fn only_stop(end: End) -> Text? {
  stops = stops_in(end)
  if stops.all(it => it == stops[0]) { stops[0] } else { none }
}

test "the SVG shows the whole board" {
  expect view_box_of(animated_svg(Film(Story.sample()))) == "0 0 960 960"
}

test "where it isn't played, the sample's SVG shows the bowl in its own colors, and nothing else" {
  film = Film(Story.sample())
  still = still_of(animated_svg(film))
  expect_alike(still, of_frame(film, 0), 0.0)

  // The scooter has a sixth outline, which is a single point until it grows.
  shapes = still.filter(it => it.numbers.chunks(2).any(point => point != it.numbers[..2]))
  expect shapes.map(it => it.color)
    == ["#f9cab4", "#f06a2a", "#f06a2a", "#f06a2a", "#ffffff"].map(it => color_numbers(it))
}

test "the SVG waits for a first icon that's later than 0 s" {
  var story = sliding()
  _ = story.move(0, 60)
  expect_same_film(story)
  expect Playback(animated_svg(Film(story))).at(1.5)[0].numbers
    == path_numbers("M0 0L100 0L100 100L0 100Z")
}

test "with no rests, the SVG still shows each icon at its keyframe, even the last" {
  var story = story_of([[square(0, 0, 100)], [square(200, 0, 100)], [square(400, 0, 100)]])
  for i in 0..3 { story.keyframes[i].rest = 0 }
  expect_same_film(story)
}

test "the SVG begins again when the last icon has had its rest" {
  svg = Playback(animated_svg(Film(sliding())))
  expect svg.at(4.59) == svg.at(4.1) and svg.at(4.61) == svg.at(0.0) and svg.at(4.1) != svg.at(0.0)
}

type Drawing = empty | corner | far_corner | layers

// `gap` is in ticks beyond the least, after the icon before.
data Entry { drawing: Drawing, gap: Int where 0 <= it <= 34, rest: Rest, easing: Easing }

type Entries = List<Entry> where 2 <= it.size <= 8

fn story_from(entries: [Entry]) -> Story {
  plain = story_of(entries.map(entry => match entry.drawing {
    :empty => []
    :corner => [square(0, 0, 100)]
    :far_corner => [polygon([(960, 960), (960, 700), (700, 960)])]
    :layers => [
      square(420, 420, 50, tone: :front),
      square(400, 400, 90, tone: :white),
      square(300, 300, 333),
      square(0, 0, 960, tone: :soft),
    ]
  }))

  Story {
    keyframes: List.filled_by(entries.size, i => Keyframe {
      icon: plain.keyframes[i].icon,
      frame: 18 * i + 6 * entries[..i + 1].sum(it => it.gap),
      rest: entries[i].rest,
      easing: entries[i].easing,
    }),
  }
}

test "the SVG plays any timeline as the page does" (entries: Entries) {
  expect_same_film(story_from(entries), every_nth: 23)
}

test "where it isn't played, any SVG shows its first icon alone" (entries: Entries) {
  film = Film(story_from(entries))
  expect_alike(still_of(animated_svg(film)), of_frame(film, 0), 0.0)
}

test "an app that follows the matched paths' times and curves keeps up with the page" (
  entries: Entries,
) {
  story = story_from(entries)
  paths = json.decode<Paths>(matched_paths(Film(story)))
  expect (paths.duration * 60.0).is_near(F64(story.length()), 0.01)
  for i, step in paths.steps {
    (start, end) = (story.melts_at(i), story.keyframes[i + 1].frame)
    expect (step.start * 60.0).is_near(F64(start), 0.01)
      and (step.end * 60.0).is_near(F64(end), 0.01)

    // The easings are all far apart a quarter of the way through.
    frame = start + (end - start) / 4
    inside =
      step.easing.strip_prefix("cubic-bezier(")?.strip_suffix(")") else panic("it isn't a curve")
    curve = inside.split(',').list().filter_map(it => it.trim().to_float())
    part = eased(curve, F64(frame - start) / F64(end - start))
    expect (part * F64(complete)).is_near(F64(story.phase_at(frame).progress), 0.55)
  }
}
