// The files that a film can be exported as.
import json { Json }
import markup
import ./apart { Apart }
import ./film { Film }
import ./geometry { board_size }
import ./icon { Icon }
import ./depiction { carries, shows, vanishes }
import ./path_data { points_in }
import ./picture { Fill, journeys }
import ./pins { Pin, drawn_at }
import ./story { Story }
import ./timing { seconds }

// Times are in seconds, and the outlines are from the back to the front.
data Paths { view_box: Text, duration: F64, steps: List<Step> }
Paths is Json { casing = :camel }

data Step is Json { from: Text, to: Text, start: F64, end: F64, easing: Text, outlines: List<Pair> }

data Pair is Json { points: Int, from: End, to: End }

data End is Json { d: Text, fill: Text }

// Each outline's two paths, as JSON. Any tool that blends one number into another can play them.
pub fn matched_paths(film: Film) -> Text { json.pretty(json.encode(paths_of(film))) }

fn paths_of(film: Film) -> Paths {
  claim result.steps.size == film.story.step_count()
  claim every i, step in result.steps {
    are_kept_apart(step.outlines, film.story.keyframes[i].icon, film.story.keyframes[i + 1].icon)
  }

  claim every i, step in result.steps {
    are_matched(step.outlines, film.story.keyframes[i].icon, film.story.keyframes[i + 1].icon)
  }

  story = film.story
  steps = List.filled_by(story.step_count(), step => Step {
    from: story.keyframes[step].icon.name,
    to: story.keyframes[step + 1].icon.name,
    start: seconds(story.melts_at(step)).round_to(4),
    end: seconds(story.keyframes[step + 1].frame).round_to(4),
    easing: "cubic-bezier({story.keyframes[step].easing.spline.replace(" ", ", ")})",
    outlines: pairs(film, step),
  })

  Paths { view_box, duration: seconds(story.length()).round_to(4), steps }
}

const view_box = "0 0 {board_size} {board_size}"

// Both formats take their paths from here.
fn pairs(film: Film, step: Size) -> List<Pair> {
  require step < film.story.step_count()
  spec first = film.story.keyframes[step].icon
  spec second = film.story.keyframes[step + 1].icon
  claim are_matched(result, first, second) and are_kept_apart(result, first, second)

  all = journeys(film, step)
  written = all.map(it => Pair { points: it.points, from: end_of(it.from), to: end_of(it.to) })
  prove are_written(written.map(it => it.from), all.map(it => it.from))
  prove are_written(written.map(it => it.to), all.map(it => it.to))
  written
}

fn end_of(fill: Fill) -> End { End { d: fill.path, fill: fill.color.hex() } }

// The brief's rules, as they apply to the text that's shipped: one end is each icon, the two paths
// of a pair have the same number of points, and some point travels between each pin's corners.
spec fn are_matched(outlines: [Pair], first: Icon, second: Icon) -> Bool {
  is_icon(outlines.map(it => it.from), first)
    and is_icon(outlines.map(it => it.to), second)
    and (every pair in outlines {
      points_in(pair.from.d).size == pair.points == points_in(pair.to.d).size
    })
    and every pin: Pin {
      if pin.is_between(first, second) {
        any pair in outlines {
          carries(pair.from.d, pair.to.d, drawn_at(first, pin.from), drawn_at(second, pin.to))
        }
      }
    }
}

// Of each two outlines that are kept apart, the first ends as a point and the second starts as one.
spec fn are_kept_apart(outlines: [Pair], first: Icon, second: Icon) -> Bool {
  every apart: Apart {
    if apart.is_between(first, second) {
      (any it in outlines { vanishes(it.from.d, it.to.d, first, apart.from) })
        and any it in outlines { vanishes(it.to.d, it.from.d, second, apart.to) }
    }
  }
}

spec fn is_icon(ends: [End], icon: Icon) -> Bool {
  any fills: List<Fill> { are_written(ends, fills) and shows(fills, icon) }
}

spec fn are_written(ends: [End], fills: [Fill]) -> Bool {
  ends.size == fills.size
    and every i, fill in fills { ends[i].d == fill.path and ends[i].fill == fill.color.hex() }
}

// An SVG that plays by itself, with no script. Each step has its own points, so it has its own
// group, which hands over to the next at the keyframe where the two look the same.
pub fn animated_svg(film: Film) -> Text {
  title: Html = "<title>{film.story.keyframes.map(it => it.icon.name).join(", ")}</title>"
  var lines: List<Text> = [
    "<svg xmlns=\"http://www.w3.org/2000/svg\" viewBox=\"{view_box}\">",
    "  {title.xml()}",
  ]

  for step in 0..film.story.step_count() {
    lines.push("  <g visibility=\"{if step == 0 { "visible" } else { "hidden" }}\">")
    lines.push("    {showing(film, step)}")
    for pair in pairs(film, step) {
      lines.push("    <path d=\"{pair.from.d}\" fill=\"{pair.from.fill}\">")
      lines.push("      {melting(film, step, "d", pair.from.d, pair.to.d)}")
      lines.push("      {melting(film, step, "fill", pair.from.fill, pair.to.fill)}")
      lines.push("    </path>")
    }

    lines.push("  </g>")
  }

  lines.push("</svg>\n")
  lines.join("\n")
}

// The first step shows from the very start, and the last until the very end.
fn showing(film: Film, step: Size) -> Text {
  keyframes = film.story.keyframes
  var stops: List<(Int, Text)> = [(0, if step == 0 { "visible" } else { "hidden" })]
  if step > 0 { stops.push((keyframes[step].frame, "visible")) }
  if step + 1 < film.story.step_count() { stops.push((keyframes[step + 1].frame, "hidden")) }
  animate(film, "visibility", stops, `calcMode="discrete"`)
}

fn melting(film: Film, step: Size, attribute: Str, from: Text, to: Text) -> Text {
  story = film.story
  stops = [
    (0, from),
    (story.melts_at(step), from),
    (story.keyframes[step + 1].frame, to),
    (loop_length(story), to),
  ]
  splines = "0 0 1 1;{story.keyframes[step].easing.spline};0 0 1 1"
  animate(film, attribute, stops, "calcMode=\"spline\" keySplines=\"{splines}\"")
}

// The instant at which a loop ends belongs to the next one. So a last icon that has no rest is held
// for a frame, as it is on the page, or it would never be seen.
fn loop_length(story: Story) -> Int {
  claim every keyframe in story.keyframes { keyframe.frame < result }

  max(story.length(), story.keyframes[story.step_count()].frame + 1)
}

// Each stop is a frame, and the attribute's value there.
fn animate(film: Film, attribute: Str, stops: [(Int, Text)], mode: Str) -> Text {
  length = loop_length(film.story)
  times = stops.map(stop => "{(F64(stop.0) / F64(length)).round_to(5)}").join(";")
  values = stops.map(stop => stop.1).join(";")
  timing = "dur=\"{seconds(length).round_to(4)}s\" repeatCount=\"indefinite\" keyTimes=\"{times}\""
  "<animate attributeName=\"{attribute}\" {timing} {mode} values=\"{values}\"/>"
}
