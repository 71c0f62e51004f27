// The files that a film can be exported as.
import json { Json }
import markup
import ./film { Film }
import ./geometry { board_size }
import ./matching { complete }
import ./picture { back_to_front, path_at }
import ./timing { seconds }

// Times are in seconds, and the outlines are from the back to the front.
data Paths { view_box: Text, duration: F64, steps: List<Step> }
Paths is Json { casing = :camel }

data Step is Json { from: Text, to: Text, start: F64, end: F64, easing: Text, outlines: List<Pair> }

data Pair is Json { points: Int, from: End, to: End }

data End is Json { d: Text, fill: Text }

// Each outline's two paths, as JSON. Any tool that blends one number into another can play them.
pub fn matched_paths(film: Film) -> Text {
  story = film.story
  steps = List.filled_by(story.step_count(), step => Step {
    from: story.keyframes[step].icon.name,
    to: story.keyframes[step + 1].icon.name,
    start: seconds(story.melts_at(step)).round_to(4),
    end: seconds(story.keyframes[step + 1].frame).round_to(4),
    easing: "cubic-bezier({story.keyframes[step].easing.spline.replace(" ", ", ")})",
    outlines: pairs(film, step),
  })

  json.pretty(json.encode(Paths { view_box, duration: seconds(story.length()).round_to(4), steps }))
}

const view_box = "0 0 {board_size} {board_size}"

fn pairs(film: Film, step: Size) -> List<Pair> {
  (from, to) = (film.story.keyframes[step].icon, film.story.keyframes[step + 1].icon)
  back_to_front(film.morphs[step]).map(strand => Pair {
    points: strand.matching.links.size,
    from: End { d: path_at(strand, 0), fill: from.color.in_tone(strand.tone).hex() },
    to: End { d: path_at(strand, complete), fill: to.color.in_tone(strand.tone).hex() },
  })
}

// An SVG that plays by itself, with no script. Each step has its own points, so it has its own
// group, which hands over to the next at the keyframe where the two look the same.
pub fn animated_svg(film: Film) -> Text {
  title: Html = "<title>{film.story.keyframes.map(it => it.icon.name).join(", ")}</title>"
  var lines: List<Text> = [
    "<svg xmlns=\"http://www.w3.org/2000/svg\" viewBox=\"{view_box}\">",
    "  {title.xml()}",
  ]

  for step in 0..film.story.step_count() {
    lines.push("  <g visibility=\"{if step == 0 { "visible" } else { "hidden" }}\">")
    lines.push("    {showing(film, step)}")
    for pair in pairs(film, step) {
      lines.push("    <path d=\"{pair.from.d}\" fill=\"{pair.from.fill}\">")
      lines.push("      {melting(film, step, "d", pair.from.d, pair.to.d)}")
      lines.push("      {melting(film, step, "fill", pair.from.fill, pair.to.fill)}")
      lines.push("    </path>")
    }

    lines.push("  </g>")
  }

  lines.push("</svg>\n")
  lines.join("\n")
}

// The first step shows from the very start, and the last until the very end.
fn showing(film: Film, step: Size) -> Text {
  keyframes = film.story.keyframes
  var stops: List<(Int, Text)> = [(0, if step == 0 { "visible" } else { "hidden" })]
  if step > 0 { stops.push((keyframes[step].frame, "visible")) }
  if step + 1 < film.story.step_count() { stops.push((keyframes[step + 1].frame, "hidden")) }
  animate(film, "visibility", stops, `calcMode="discrete"`)
}

fn melting(film: Film, step: Size, attribute: Str, from: Text, to: Text) -> Text {
  story = film.story
  stops = [
    (0, from),
    (story.melts_at(step), from),
    (story.keyframes[step + 1].frame, to),
    (story.length(), to),
  ]
  splines = "0 0 1 1;{story.keyframes[step].easing.spline};0 0 1 1"
  animate(film, attribute, stops, "calcMode=\"spline\" keySplines=\"{splines}\"")
}

// Each stop is a frame, and the attribute's value there.
fn animate(film: Film, attribute: Str, stops: [(Int, Text)], mode: Str) -> Text {
  length = film.story.length()
  times = stops.map(stop => "{(F64(stop.0) / F64(length)).round_to(5)}").join(";")
  values = stops.map(stop => stop.1).join(";")
  timing = "dur=\"{seconds(length).round_to(4)}s\" repeatCount=\"indefinite\" keyTimes=\"{times}\""
  "<animate attributeName=\"{attribute}\" {timing} {mode} values=\"{values}\"/>"
}
