// Transforms, and the one that puts a file's viewBox on the board.
import vectors { vec2 }
import ../geometry { board_size }
import ./curve { Curve, Form, Loop, Vector, turned }
import ./element { Element }
import ./numbers { finite_number, numbers_in }
import ./refusal { Refusal }

// Where a step to the right and a step down go, and where the origin does.
pub data Transform {
  right: Vector = vec2(1.0, 0.0),
  down: Vector = vec2(0.0, 1.0),
  origin: Vector = vec2(0.0, 0.0),
}

fn Transform.of_step(self, step: Vector) -> Vector { @right * step.x + @down * step.y }

pub fn Transform.of_point(self, point: Vector) -> Vector { @origin + @of_step(point) }

pub fn Transform.of_loop(self, curves: Loop) -> Loop {
  curves.map(curve => Curve {
    start: @of_point(curve.start),
    end: @of_point(curve.end),
    form: match curve.form {
      :straight => Form.straight
      :cubic(first, second) => :cubic(@of_point(first), @of_point(second))
      :arc(across, half_angle) => :arc(@of_step(across), half_angle)
    },
  })
}

pub fn Transform.after(self, inner: Transform) -> Transform {
  Transform {
    right: @of_step(inner.right),
    down: @of_step(inner.down),
    origin: @of_point(inner.origin),
  }
}

// The element's own `transform`.
pub fn transform_of(element: Element) -> Transform {
  var whole = Transform {}
  text = element.get("transform") else return whole
  if text == "none" { return whole }
  if not text.ends_with(")") { fail Refusal.invalid }
  for call in text.trim_suffix(")").split(')') {
    (name, some(arguments)) = call.cut('(') else fail Refusal.invalid
    whole = whole.after(named(name.trim().trim_prefix(",").trim(), numbers_in(arguments)))
  }

  whole
}

fn named(name: Str, arguments: [F64]) -> Transform {
  match (name, arguments) {
    ("matrix", [a, b, c, d, e, f]) => Transform {
      right: vec2(a, b),
      down: vec2(c, d),
      origin: vec2(e, f),
    }
    ("translate", [x]) => Transform { origin: vec2(x, 0.0) }
    ("translate", [x, y]) => Transform { origin: vec2(x, y) }
    ("scale", [both]) => scaling(both, both)
    ("scale", [x, y]) => scaling(x, y)
    ("rotate", [degrees]) => rotation(degrees, vec2(0.0, 0.0))
    ("rotate", [degrees, x, y]) => rotation(degrees, vec2(x, y))
    ("skewX", [degrees]) => Transform { down: vec2(degrees.to_radians().tan(), 1.0) }
    ("skewY", [degrees]) => Transform { right: vec2(1.0, degrees.to_radians().tan()) }
    else => fail Refusal.invalid
  }
}

fn scaling(x: F64, y: F64) -> Transform { Transform { right: vec2(x, 0.0), down: vec2(0.0, y) } }

fn rotation(degrees: F64, center: Vector) -> Transform {
  Transform {
    right: turned(vec2(1.0, 0.0), degrees),
    down: turned(vec2(0.0, 1.0), degrees),
    origin: center - turned(center, degrees),
  }
}

pub data ViewBox { corner: Vector, size: Vector }

pub fn view_box_of(root: Element) -> ViewBox {
  numbers = if root.get("viewBox") is some(text) {
    numbers_in(text)
  } else {
    [0.0, 0.0].list() + ["width", "height"].filter_map(name => in_pixels(try root.get(name)))
  }

  [x, y, width, height] = numbers else fail Refusal.no_size
  if width <= 0.0 or height <= 0.0 { fail Refusal.no_size }
  ViewBox { corner: vec2(x, y), size: vec2(width, height) }
}

// It's scaled evenly to fit, and centered.
pub fn ViewBox.to_board(self) -> Transform {
  scale = F64(board_size) / max(@size.x, @size.y)
  origin = F64(board_size) / 2.0 - (@corner + @size / 2.0) * scale
  Transform { ..scaling(scale, scale), origin }
}

const pixels_in: List<(Text, F64)> = [
  ("px", 1.0),
  ("in", 96.0),
  ("cm", 96.0 / 2.54),
  ("mm", 96.0 / 25.4),
  ("pt", 96.0 / 72.0),
  ("pc", 16.0),
]

// This is none for a length that depends on something else, such as 50% or 1em.
pub fn in_pixels(length: Str) -> F64? {
  for (unit, pixels) in pixels_in {
    if length.strip_suffix(unit) is some(number) { return (try finite_number(number)) * pixels }
  }

  finite_number(length)
}
