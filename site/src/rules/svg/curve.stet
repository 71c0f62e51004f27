// The lines and curves that a file is drawn with, before anything is rounded.
import math
import vectors { Vec2, vec2 }

pub type Vector = Vec2<F64>

// An arc of an ellipse is a squashed arc of a circle, which turns through twice `half_angle`.
// `across` is its chord, turned a quarter to the right before the squashing. There's no center in
// it, so it stays exact however large the radius is.
pub type Form = straight | cubic(Vector, Vector) | arc(across: Vector, half_angle: F64)

pub data Curve { start: Vector, end: Vector, form: Form = :straight }

// Each curve starts where the one before it ends, and the first where the last does.
pub type Loop = List<Curve>

// The point that's `part` of the way along, where `part` is from 0 to 1.
pub fn Curve.at(self, part: F64) -> Vector {
  match @form {
    :straight => @start.mix(@end, part)
    :cubic(first, second) => {
      rest = 1.0 - part
      (@start * rest + first * 3.0 * part) * rest * rest
        + (second * 3.0 * rest + @end * part) * part * part
    }
    :arc(across, half_angle) => {
      (scale, angle) = ((half_angle * part).sin() / half_angle.sin(), half_angle * (part - 1.0))
      @start + ((@end - @start) * angle.cos() + across * angle.sin()) * scale
    }
  }
}

// Draws loops as SVG's commands do, and closes any that are left open.
pub type Pen { pub readonly at: Vector = vec2(0.0, 0.0), curves: Loop = [], loops: List<Loop> = [] }

pub fn Pen.new() -> Pen { Pen {} }

pub fn Pen.move_to(edit self, start: Vector) {
  @close()
  @at = start
}

pub fn Pen.line_to(edit self, end: Vector) {
  if end != @at { @add(end, :straight) }
}

pub fn Pen.cubic_to(edit self, first: Vector, second: Vector, end: Vector) {
  if first != @at or second != @at or end != @at { @add(end, :cubic(first, second)) }
}

pub fn Pen.quadratic_to(edit self, control: Vector, end: Vector) {
  @cubic_to(@at.mix(control, 2.0 / 3.0), end.mix(control, 2.0 / 3.0), end)
}

// Radii that are too small to reach the end are scaled up until they do.
pub fn Pen.arc_to(
  edit self,
  end: Vector,
  radii: Vector,
  degrees: F64 = 0.0,
  is_large: Bool = false,
  is_clockwise: Bool = true,
) {
  if radii.x == 0.0 or radii.y == 0.0 { return @line_to(end) }
  unit_chord = turned(end - @at, -degrees).over(radii.abs())
  least = min(unit_chord.length() / 2.0, 1.0).asin()
  if least == 0.0 { return @line_to(end) }
  half_angle = if is_large { math.pi - least } else { least }
  across = turned(vec2(-unit_chord.y, unit_chord.x).times(radii.abs()), degrees)
  @add(end, :arc(across, if is_clockwise { half_angle } else { -half_angle }))
}

pub fn Pen.close(edit self) {
  start = @curves.first()?.start else return
  @line_to(start)
  @loops.push(replace(edit @curves, []))
}

pub fn Pen.finish(take self) -> List<Loop> {
  @close()
  @loops
}

fn Pen.add(edit self, end: Vector, form: Form) {
  @curves.push(Curve { start: @at, end, form })
  @at = end
}

// Clockwise, since y grows downward.
pub fn turned(vector: Vector, degrees: F64) -> Vector {
  angle = degrees.floor_mod(360.0).to_radians()
  vector * angle.cos() + vec2(-vector.y, vector.x) * angle.sin()
}
