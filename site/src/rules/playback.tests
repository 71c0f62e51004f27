// Works out what an animated SVG shows at a given time, by SVG's own rules. It knows nothing of
// films, so that it can't share the exporter's mistakes.
import html

// `numbers` has each point's x and y in turn, and `color` has red, green and blue.
pub data Seen { numbers: List<F64>, color: List<F64> }

// `splines` is none if the values change in jumps.
data Animation {
  attribute: Text,
  seconds: F64,
  times: List<F64>,
  values: List<Text>,
  splines: List<List<F64>>?,
}

data Shape { d: Animation, fill: Animation }

data Group { visibility: Animation, shapes: List<Shape> = [] }

pub type Playback { groups: List<Group> }

pub fn Playback.new(svg: Str) -> Playback {
  var groups = List<Group>(), open = List<Text>(), d: Animation? = none
  for token in html.tokens(svg) {
    match token {
      :start(tag) if tag.name == "animate" => {
        animation = read_animation(tag)
        match (open.join(" ")[..], animation.attribute[..]) {
          ("svg g", "visibility") => groups.push(Group { visibility: animation })
          ("svg g path", "d") => d = animation
          ("svg g path", "fill") => groups[groups.size - 1].shapes.push(Shape {
            d: d.take() else panic("a path has no shape"),
            fill: animation,
          })
          else => panic("{animation.attribute} is animated in the wrong element")
        }
      }
      :start(tag) => open.push(tag.name)
      :end(name) => expect open.pop() == name
      else => {}
    }
  }

  expect open.is_empty()
  Playback { groups }
}

// A browser ignores an animation that breaks any of these rules.
fn read_animation(tag: html.Tag) -> Animation {
  times = numbers_in(attribute(tag, "keytimes"), ';')
  values = attribute(tag, "values").split(';').list().map(it => "{it}")
  expect times.size == values.size and times[0] == 0.0 and times.all(it => it <= 1.0)
  expect every i in 1..times.size { times[i - 1] <= times[i] }
  expect attribute(tag, "repeatcount") == "indefinite" and tag.get("begin") is none

  var splines: List<List<F64>>? = none
  if attribute(tag, "calcmode") != "discrete" {
    curves = attribute(tag, "keysplines").split(';').list().map(it => numbers_in(it, ' '))
    expect attribute(tag, "calcmode") == "spline" and times.last() == 1.0
    expect curves.size == times.size - 1
    expect curves.all(curve => curve.size == 4 and curve.all(it => 0.0 <= it <= 1.0))
    splines = curves
  }

  seconds = attribute(tag, "dur").strip_suffix("s")?.to_float() else panic("dur isn't in seconds")
  Animation { attribute: attribute(tag, "attributename"), seconds, times, values, splines }
}

fn attribute(tag: html.Tag, name: Str) -> Text { tag.get(name) else panic("there's no {name}") }

fn numbers_in(text: Str, separator: u8) -> List<F64> {
  text.split(separator).list().map(it => it.to_float() else panic("{it} isn't a number"))
}

pub fn path_numbers(d: Str) -> List<F64> {
  inside = d.strip_prefix("M")?.strip_suffix("Z") else panic("{d} isn't a closed path")
  numbers_in(inside.replace("L", " "), ' ')
}

pub fn color_numbers(hex: Str) -> List<F64> {
  expect hex.size == 7 and hex[0] == '#'
  List.filled_by(
    3,
    i => F64(hex[1 + 2 * i..3 + 2 * i].parse_digits(16) else panic("{hex} isn't a color")),
  )
}

// What can be seen, from the back to the front.
pub fn Playback.at(self, seconds: F64) -> List<Seen> {
  @groups
    .filter(group => group.visibility.values[group.visibility.stop_at(seconds)] == "visible")
    .flat_map(group => group.shapes)
    .map(shape => Seen {
      numbers: shape.d.blend_at(seconds, path_numbers),
      color: shape.fill.blend_at(seconds, color_numbers),
    })
}

// The instant at which one loop ends belongs to the next.
fn Animation.part_at(self, seconds: F64) -> F64 {
  seconds / @seconds - (seconds / @seconds).floor()
}

fn Animation.stop_at(self, seconds: F64) -> Size {
  @times.find_last_where(it => it <= @part_at(seconds)) else panic("the first stop is at 0")
}

fn Animation.blend_at(self, seconds: F64, parse: fn(Str) -> List<F64>) -> List<F64> {
  stop = @stop_at(seconds)
  splines = @splines else return parse(@values[stop])
  (from, to) = (parse(@values[stop]), parse(@values[stop + 1]))
  expect from.size == to.size
  part =
    eased(splines[stop], (@part_at(seconds) - @times[stop]) / (@times[stop + 1] - @times[stop]))
  List.filled_by(from.size, i => from[i] + (to[i] - from[i]) * part)
}

// Finds where the curve reaches this x, by halving, and gives its y there.
pub fn eased(spline: [F64], x: F64) -> F64 {
  var low = 0.0, high = 1.0
  for _ in 0..40 {
    middle = (low + high) / 2.0
    if bezier(spline[0], spline[2], middle) < x { low = middle } else { high = middle }
  }

  bezier(spline[1], spline[3], low)
}

// One coordinate of a cubic curve from 0 to 1, with these two control points.
pub fn bezier(a: F64, b: F64, t: F64) -> F64 {
  3.0 * t * (1.0 - t) * ((1.0 - t) * a + t * b) + t * t * t
}

// The part of the drawing that the SVG frames.
pub fn view_box_of(svg: Str) -> Text {
  :start(root) = html.tokens(svg)[0] else panic("it doesn't begin with a tag")
  attribute(root, "viewbox")
}

// What can be seen where nothing is animated. An element is visible if its parent is, unless it
// says otherwise.
pub fn still_of(svg: Str) -> List<Seen> {
  var seen = List<Seen>(), visibilities: List<Text> = ["visible"]
  for token in html.tokens(svg) {
    match token {
      :start(tag) if tag.name != "animate" => {
        visibility = tag.get("visibility") else visibilities[visibilities.size - 1]
        if tag.name == "path" and visibility == "visible" {
          seen.push(Seen {
            numbers: path_numbers(attribute(tag, "d")),
            color: color_numbers(attribute(tag, "fill")),
          })
        }

        visibilities.push(visibility)
      }
      :end(_) => _ = visibilities.pop()
      else => {}
    }
  }

  seen
}
