// The loops that each kind of shape is made of.
import vectors { vec2 }
import ./curve { Loop, Pen, Vector }
import ./element { Element }
import ./numbers { finite_number, numbers_in }
import ./path { loops_of_path }
import ./refusal { Refusal }
import ./transform { in_pixels }

pub fn is_shape(element: Element) -> Bool {
  element.name is "path" | "rect" | "circle" | "ellipse" | "polygon" | "polyline" | "line"
}

// Percentages are of the viewBox's size, which is `view`.
pub fn loops_of(shape: Element, view: Vector) -> List<Loop> {
  var pen = Pen()
  match shape.name {
    "path" => return loops_of_path(shape.get("d") else "")
    "rect" => {
      size = pair(shape, "width", "height", view)
      draw_box(edit pen, pair(shape, "x", "y", view), size, radii_of(shape, view).min(size / 2.0))
    }
    "circle" | "ellipse" => {
      radius = length(shape, "r", view.length() / F64.sqrt(2.0)) else 0.0
      radii = if shape.name == "circle" { vec2(radius, radius) } else { radii_of(shape, view) }
      draw_ellipse(edit pen, pair(shape, "cx", "cy", view), radii)
    }
    "line" => {
      pen.move_to(pair(shape, "x1", "y1", view))
      pen.line_to(pair(shape, "x2", "y2", view))
    }
    else => for i, numbers in numbers_in(shape.get("points") else "").chunks(2) {
      [x, y] = numbers else fail Refusal.invalid
      if i == 0 { pen.move_to(vec2(x, y)) } else { pen.line_to(vec2(x, y)) }
    }
  }

  pen.finish()
}

fn draw_box(edit pen: Pen, corner: Vector, size: Vector, rounding: Vector) {
  if not has_area(size) { return }
  radii = if has_area(rounding) { rounding } else { vec2(0.0, 0.0) }
  (low, high) = (corner, corner + size)
  pen.move_to(vec2(low.x + radii.x, low.y))
  pen.line_to(vec2(high.x - radii.x, low.y))
  pen.arc_to(vec2(high.x, low.y + radii.y), radii)
  pen.line_to(vec2(high.x, high.y - radii.y))
  pen.arc_to(vec2(high.x - radii.x, high.y), radii)
  pen.line_to(vec2(low.x + radii.x, high.y))
  pen.arc_to(vec2(low.x, high.y - radii.y), radii)
  pen.line_to(vec2(low.x, low.y + radii.y))
  pen.arc_to(vec2(low.x + radii.x, low.y), radii)
}

fn draw_ellipse(edit pen: Pen, center: Vector, radii: Vector) {
  if not has_area(radii) { return }
  pen.move_to(center + vec2(0.0, -radii.y))
  for (x, y) in [(1.0, 0.0), (0.0, 1.0), (-1.0, 0.0), (0.0, -1.0)] {
    pen.arc_to(center + radii.times(vec2(x, y)), radii)
  }
}

fn has_area(size: Vector) -> Bool {
  if size.x < 0.0 or size.y < 0.0 { fail Refusal.invalid }
  size.x > 0.0 and size.y > 0.0
}

// Either radius stands in for the other.
fn radii_of(shape: Element, view: Vector) -> Vector {
  (x, y) = (length(shape, "rx", view.x), length(shape, "ry", view.y))
  vec2(x else y else 0.0, y else x else 0.0)
}

fn pair(shape: Element, x: Str, y: Str, view: Vector) -> Vector {
  vec2(length(shape, x, view.x) else 0.0, length(shape, y, view.y) else 0.0)
}

fn length(shape: Element, name: Str, whole: F64) -> F64? {
  text = try shape.get(name)
  if text == "auto" { return none }
  if text.strip_suffix("%") is some(number) and finite_number(number) is some(percent) {
    return whole * percent / 100.0
  }

  some(in_pixels(text) else fail Refusal.unread("the length {text.first_chars(40)}"))
}
