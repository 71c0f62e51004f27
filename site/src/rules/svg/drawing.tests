import math
import vectors { vec2 }
import ../geometry { Point, bounds }
import ../helpers { path }
import ./files { bar, frame, home, sawtooth, squares, svg, target }
import ./nearness { is_within_3_units, piece_near }

fn drawn(contents: Str) -> Drawing { drawing_of("a.svg", svg(contents)) }

fn corners(outline: Outline) -> List<Point> { outline.corners.map(it => it.point()) }

// The icon's color and its outlines' tones, and then how many of them are hidden, if any.
fn tones_in(contents: Str) -> Text {
  Drawing { icon, hidden, .. } = drawn(contents)
  tones = icon.outlines.map(it => it.tone.name).join(" ")
  "{icon.color.hex()} {tones}{if hidden > 0 { ", {hidden} hidden" } else { "" }}"
}

test "a path of lines has just its own corners" {
  icon = drawing_of("home.svg", svg(home)).icon
  expect icon.name == "home" and tones_in(home) == "#0e9e7a solid"
  expect corners(icon.outlines[0]) == path([
    (400, 800), (400, 560), (560, 560), (560, 800), (760, 800), (760, 480), (880, 480), (480, 120),
    (80, 480), (200, 480), (200, 800),
  ])
  expect icon.outlines[0].corners.all(it => it.bend == 0)
}

test "a wide viewBox is centered, and a group moves and paints its shape" {
  group = `<g transform="translate(48 -24) rotate(90)" style="fill:rgb(28,126,224)">`
  file = "<svg viewBox='0 -48 96 48'>{group}<rect width='20' height='10'/></g></svg>"
  icon = drawing_of("a.svg", file).icon
  expect icon.color.hex() == "#1c7ee0" and icon.outlines.map(it => it.tone) == [:solid]
  expect corners(icon.outlines[0]) == path([(480, 480), (480, 680), (380, 680), (380, 480)])
}

test "a dot in a hole is Front" {
  expect tones_in(target()) == "#000000 solid white front"
  expect tones_in(target(rule: "")) == "#000000 solid solid solid"
  expect tones_in(target(more: "M11 11h2v2h-2z")) == "#000000 solid white front white, 1 hidden"
  for i, outline in drawn(target()).icon.outlines {
    radius = [400.0, 280.0, 120.0][i]
    circle = List.filled_by(360, k => {
      vec2(F64(k).to_radians().cos(), F64(k).to_radians().sin()) * radius + 480.0
    })

    expect outline.corners.size <= 4 and is_within_3_units(outline, circle)
  }
}

test "a design tool's background and clip are skipped" {
  contents = `<g clip-path="url(#c)"><rect width="24" height="24" fill="white"/>`
    + `<rect x="2" y="2" width="12" height="12" rx="2" fill="#704ce2" opacity=".3"/>`
    + `<path d="M6 22C6 10 18 18 22 6V22Z" fill="#704ce2"/></g>`
    + `<defs><clipPath id="c"><rect width="24" height="24"/></clipPath></defs>`
  icon = drawing_of("a.svg", svg(contents, attributes: "fill='none'")).icon
  [soft, solid] = icon.outlines else panic("there should be two outlines")
  expect soft.tone == :soft and solid.tone == :solid
  box = bounds(soft.trace().ring.points)
  expect soft.corners.size == 8 and [box.left, box.top, box.right, box.bottom] == [80, 80, 560, 560]
  expect path([(240, 880), (880, 240), (880, 880)]).all(it => corners(solid).has(it))
  expect solid.corners.size <= 10
  traced = solid.trace().ring.points.map(it => vec2(F64(it.x), F64(it.y)))
  expect piece_near(vec2(500.0, 560.0), traced) is not none
}

fn disc(radius: Int, fill: Str, x: Int = 12) -> Text {
  "<circle cx='{x}' cy='12' r='{radius}' fill='{fill}'/>"
}

const sheet = "<rect width='100%' height='100%' fill='#fff'/>"
const ring = "<path d='M2 2H22V22H2zM5 5V19H19V5z'/>"

test "the color is the darkest fill, and each outline takes the first tone that applies" {
  (contents, tones) = each(
    (disc(2, "#888", x: 4) + disc(2, "navy"), "#000080 soft solid"),
    (disc(2, "red", x: 4) + disc(2, "blue"), "#ff0000 solid soft"),
    (disc(2, "#0008", x: 4) + disc(2, "red"), "#000000 soft soft"),
    (disc(9, "white"), "#000000 solid"),
    (disc(9, "red") + disc(6, "#fff8") + disc(3, "pink"), "#ff0000 solid white front"),
    (disc(9, "red") + disc(6, "white") + disc(3, "red", x: 15), "#ff0000 solid white front"),
    (disc(9, "red") + disc(6, "white") + disc(3, "red", x: 16), "#ff0000 solid white solid"),

    // A loop that runs the other way is a hole, in whichever order the two are written.
    (ring, "#000000 solid white"),
    ("<path fill='#fff' d='M5 5V19H19V5zM2 2H22V22H2z'/>", "#000000 white solid"),
    ("<path fill-rule='evenodd' d='M2 2h9v9H2zM9 9h9v9H9z'/>", "#000000 solid solid"),

    // What's painted earlier shows through a hole or thin paint, but not through white.
    (disc(3, "black") + ring, "#000000 front solid white"),
    (disc(3, "red") + disc(6, "#fff8"), "#ff0000 front white"),
    (disc(3, "red") + disc(6, "white"), "#ff0000 solid white"),
    ("<g opacity='.5'>{disc(3, "red")}{disc(6, "white")}</g>", "#ff0000 soft white"),
    ("{disc(3, "red")}<g opacity='.5'>{disc(6, "white")}</g>", "#ff0000 front white"),

    // An outline only counts as hidden if the file shows it, and all of it is behind other tones.
    (disc(9, "red") + disc(3, "pink"), "#ff0000 solid soft, 1 hidden"),
    (disc(3, "pink") + disc(9, "red"), "#ff0000 soft solid"),
    (disc(9, "red") + disc(3, "pink", x: 19), "#ff0000 solid soft"),
    (
      disc(9, "white") + ring.replace("2 2H22V22H2zM5 5V19H19V5", "8 8h8v8H8zM9 9v6h6V9"),
      "#000000 white front white, 1 hidden",
    ),
  )

  expect tones_in(contents) == tones
}

test "a speck or a background is skipped, and has no say in the color" {
  (contents, tones) = each(
    (
      "<rect x='30' width='.09' height='.09'/><path d='M1 1L9 9'/>" + disc(3, "red"),
      "#ff0000 solid",
    ),
    ("<rect width='.1' height='.1'/>" + disc(3, "red"), "#000000 solid soft"),
    (sheet + disc(20, "white") + disc(3, "red"), "#ff0000 solid"),
    (sheet + disc(3, "white"), "#000000 solid"),
    (disc(12, "white") + disc(3, "red"), "#ff0000 white front"),
    (sheet.replace("#fff", "#eee") + disc(3, "red"), "#ff0000 soft solid"),
    (disc(3, "red") + sheet, "#ff0000 solid white"),
    ("<path fill='white' d='M0 0H24V24H0zM5 5V19H19V5z'/>", "#000000 solid white"),
  )

  expect tones_in(contents) == tones
}

test "the area that's left white is just what the file shows in color there" {
  across = bar(2, 20)
  paper = "<rect x='6' y='6' width='12' height='12' fill='#fff'/>"
  (contents, area) = each(
    (frame, 0.0),
    (frame + across, 480.0 * 80.0),
    (across + frame, 480.0 * 80.0),
    (frame + bar(8, 8), 0.0),

    // A Front bar gives back some of the one that's lost, and two that are lost only count once.
    (frame + across + bar(8, 8), 160.0 * 80.0),
    (frame + across + bar(4, 8), 480.0 * 80.0),

    // White paint only loses what's over it in the file, or shows through it.
    (across + paper, 0.0),
    (paper + across, 480.0 * 80.0),
    (frame + across + paper, 0.0),
    (across + paper.replace("#fff", "#fff8"), 480.0 * 80.0),
    (frame + across.replace("/>", " fill='#fff'/>"), 0.0),

    // A hole lets a lighter shape show, and white counts as black if there's no other color.
    (disc(11, "pink") + frame, 480.0 * 480.0),
    ("<g fill='#fff'>{frame}{across}</g>", 480.0 * 80.0),
  )

  expect drawn(contents).whitened.is_near(area, 1e-3)
}

test "a slanted or curved part that's left white is measured to within a unit in a thousand" {
  flap = "<path d='M4 4H20L12 12.03z'/>"
  expect drawn(frame + flap).whitened.is_near(6.03 * 6.03 * 8.0 / 8.03 * 1600.0, 57.0)
  expect drawn(frame + disc(2, "#000", x: 6)).whitened.is_near(3200.0 * math.pi, 10.0)
}

test "color is only said to be lost if it's over 400 square units, on whole units or not" {
  (width, height, is_lost) = each(
    (20.0, 20.0, false),
    (20.1, 20.0, true),
    (20.0, 20.1, true),
    (400.0, 0.99, false),
    (400.0, 1.01, true),
    (250.0, 1.6, false),
  )

  // The box goes this far down into the hole, whose top isn't on a whole unit.
  holed = `<path fill-rule="evenodd" d="M80 80H880V880H80zM240 240.3H720V720H240z"/>`
  box = "<rect x='300' y='200' width='{width}' height='{40.3 + height}'/>"
  drawing = drawing_of("a.svg", "<svg viewBox='0 0 960 960'>{holed}{box}</svg>")
  expect drawing.loses_color() == is_lost
}

test "a file is refused just past each limit" {
  expect drawn(squares(12)).icon.outlines.size == 12
  expect drawn(squares(13)) fails Refusal.too_many_outlines
  expect drawn(sawtooth(60)).icon.outlines[0].corners.size == 60
  expect drawn(sawtooth(61)) fails Refusal.too_many_corners
  expect drawn("<circle cx='12' cy='12' r='12.05'/>") succeeds
  expect drawn("<circle cx='12' cy='12' r='12.06'/>") fails Refusal.off_board
  expect drawing_of("a.svg", svg(home).pad_end(1_000_000)) succeeds
  expect drawing_of("a.svg", svg(home).pad_end(1_000_001)) fails Refusal.too_large
}

expect drawn(each("", sheet, "<circle r='5' fill='none'/>")) fails Refusal.no_shape

test "a byte order mark or a Latin-1 comment does no harm" {
  expect drawing_of("a.svg", concat(["\u{feff}", "<!-- ", [0xa9], " -->", svg(home)])) succeeds
}

test name_of {
  "on the way.v2.SVG" => "on the way.v2"
  "svg"               => "svg"
  ".svg"              => ".svg"
}
