// Which corner a click on the Match screen means. Each list of dots is in the order they're
// painted.
import ./geometry { Point }
import ./pins { Spot }

// These are in board units. A dot or a pin is painted with a rim outside its radius.
pub const dot_radius = 13
pub const pin_radius = 32
const rim = 3

// How far from a corner a click may be.
const reach = 70

pub data Dot { spot: Spot, at: Point, has_pin: Bool, is_ruled_out: Bool }

fn Dot.squared_distance(self, point: Point) -> Int {
  (dx, dy) = (point.x - @at.x, point.y - @at.y)
  dx * dx + dy * dy
}

fn Dot.covers(self, point: Point) -> Bool {
  radius = rim + if @has_pin { pin_radius } else { dot_radius }
  @squared_distance(point) <= radius * radius
}

// Where corners coincide, one that can be pinned comes first.
pub fn nearest_dot(dots: [Dot], point: Point) -> Dot? {
  dots
    .filter(it => it.squared_distance(point) <= reach * reach)
    .min_by(it => (it.squared_distance(point), it.is_ruled_out))
}

// The corner that a click picks or unpins, when there's no pin to finish.
pub fn clicked_dot(dots: [Dot], point: Point) -> Dot? {
  // A click on a pin means that pin, wherever it's seen, and through any plain dot on its corner.
  claim every i, pin in dots {
    is_seen = every j in i + 1..dots.size {
      not dots[j].covers(point) or (dots[j].at == pin.at and not dots[j].has_pin)
    }

    if pin.has_pin and pin.covers(point) and is_seen { result == pin }
  }

  // No click picks a corner that's in the same place as a pin.
  claim every pin in dots {
    if pin.has_pin and result is some(dot) and dot.at == pin.at { dot.has_pin }
  }

  on_top = dots.last_where(it => it.covers(point) and (it.has_pin or pin_at(dots, it.at) is none))
  if on_top is some(dot) and dot.has_pin { return dot }
  nearest = try nearest_dot(dots, point)
  pin_at(dots, nearest.at) else nearest
}

// If there are several, it's the one on top.
fn pin_at(dots: [Dot], at: Point) -> Dot? { dots.last_where(it => it.has_pin and it.at == at) }
