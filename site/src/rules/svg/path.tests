import ./curve { turned }

// The start and the middle of each curve, with a bar between loops.
fn sketch_of(text: Str) -> Text {
  loops_of_path(text)
    .map(curves => curves.map(it => "{pair(it.start)} ({pair(it.at(0.5))})").join(" "))
    .join(" | ")
}

fn pair(point: Vector) -> Text { "{point.x.round_to(2) + 0.0},{point.y.round_to(2) + 0.0}" }

test sketch_of {
  ""                           => ""
  "M2 2"                       => ""
  "M2 2H6V4L2 2Z"              => "2,2 (4,2) 6,2 (6,3) 6,4 (4,3)"
  "m2 2h4v2"                   => "2,2 (4,2) 6,2 (6,3) 6,4 (4,3)"
  "M2,2 6,2 6,4"               => "2,2 (4,2) 6,2 (6,3) 6,4 (4,3)"
  "m2 2 4 0 0 2"               => "2,2 (4,2) 6,2 (6,3) 6,4 (4,3)"

  // After a close, the pen is back where that loop began.
  "M2 2h4zm0 2h2"              => "2,2 (4,2) 6,2 (4,2) | 2,4 (3,4) 4,4 (3,4)"
  "M2 2h4zv2"                  => "2,2 (4,2) 6,2 (4,2) | 2,2 (2,3) 2,4 (2,3)"
  "M2 2h4m0 2h2"               => "2,2 (4,2) 6,2 (4,2) | 6,4 (7,4) 8,4 (7,4)"

  "M0 0C0 8 8 8 8 0S16-8 16 0" => "0,0 (4,6) 8,0 (12,-6) 16,0 (8,0)"
  "M0 0c0 8 8 8 8 0s8-8 8 0"   => "0,0 (4,6) 8,0 (12,-6) 16,0 (8,0)"
  "M0 0Q4 8 8 0T16 0 24 0"     => "0,0 (4,4) 8,0 (12,-4) 16,0 (20,4) 24,0 (12,0)"
  "M0 0q4 8 8 0t8 0"           => "0,0 (4,4) 8,0 (12,-4) 16,0 (8,0)"

  // There's nothing to mirror after a curve of the other kind.
  "M0 0q4 8 8 0s8-8 8 0"       => "0,0 (4,4) 8,0 (12,-3) 16,0 (8,0)"
  "M0 0c0 8 8 8 8 0t8 0"       => "0,0 (4,6) 8,0 (10,0) 16,0 (8,0)"

  "M0 0A5 5 0 0 1 8 0"         => "0,0 (4,-2) 8,0 (4,0)"
  "M0 0a5 5 0 008 0"           => "0,0 (4,2) 8,0 (4,0)"
  "M0 0a-5 5 0 118 0"          => "0,0 (4,-8) 8,0 (4,0)"
  "M0 0a1 2 0 0 1 8 0"         => "0,0 (4,-8) 8,0 (4,0)"
  "M0 0a1 2 90 0 1 8 0"        => "0,0 (4,-2) 8,0 (4,0)"
  "M0 0a0 5 0 0 1 8 0"         => "0,0 (4,0) 8,0 (4,0)"
  "M0 0a1e30 1e30 0 0 1 8 0"   => "0,0 (4,0) 8,0 (4,0)"
  "M0 0a5 5 0 1 1 0 0"         => ""
}

test "a path with a mistake in it is refused" {
  text = each("L2 2", "2 2", "M2", "M2 2L", "M2 2h4z3", "M2 2X4", "M2 2a1 1 0 2 0 4 4", "M2 2é")
  expect loops_of_path(text) fails Refusal.invalid
}

type Radius = Int where 1 <= it <= 400
type Degrees = Int where -359 <= it <= 359

test "an arc follows the ellipse that its ends were taken from" (
  wide: Radius,
  high: Radius,
  tilt: Degrees,
  from: Degrees,
  sweep: Degrees,
) {
  if sweep == 0 { return }
  points = List.filled_by(5, i => {
    angle = (F64(from) + F64(sweep * i) / 4.0).to_radians()
    turned(vec2(F64(wide) * angle.cos(), F64(high) * angle.sin()), F64(tilt))
  })

  flags = "{if sweep.abs() > 180 { 1 } else { 0 }} {if sweep > 0 { 1 } else { 0 }}"
  (start, end) = (points[0], points[4])
  arc = loops_of_path("M{start.x} {start.y}A{wide} {high} {tilt} {flags} {end.x} {end.y}")[0][0]
  for i, point in points { expect (arc.at(F64(i) / 4.0) - point).length() < 0.001 }
}
