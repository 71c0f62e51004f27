// The plain way to follow an arc: find its circle's center, and swing round that. Nothing is
// rounded or kept on the board, and none of the page's own geometry is used.
import math
import ./geometry { Point }
import ./outline { Outline }

pub data Edge { start: Point, end: Point, bend: Int }

pub fn edges_of(outline: Outline) -> List<Edge> {
  List.filled_by(outline.corners.size, i => Edge {
    start: outline.corners[i].point(),
    end: outline.after(i).point(),
    bend: outline.corners[i].bend,
  })
}

// The arc begins at the angle `from`, and turns through `sweep`.
data Circle { x: F64, y: F64, radius: F64, from: F64, sweep: F64 }

fn Edge.circle(self) -> Circle {
  (dx, dy, height) = (F64(@end.x - @start.x), F64(@end.y - @start.y), F64(@bend) / 1000.0)
  out = (height * height - 1.0) / (4.0 * height)
  (x, y) = (F64(@start.x) + dx / 2.0 + dy * out, F64(@start.y) + dy / 2.0 - dx * out)
  Circle {
    x,
    y,
    radius: (F64(@start.x) - x).hypot(F64(@start.y) - y),
    from: (F64(@start.y) - y).atan2(F64(@start.x) - x),
    sweep: 4.0 * height.atan(),
  }
}

pub fn Edge.at(self, part: F64) -> (F64, F64) {
  if @bend == 0 {
    return (
      F64(@start.x) + F64(@end.x - @start.x) * part,
      F64(@start.y) + F64(@end.y - @start.y) * part,
    )
  }

  circle = @circle()
  angle = circle.from + circle.sweep * part
  (circle.x + circle.radius * angle.cos(), circle.y + circle.radius * angle.sin())
}

// How far it goes off the board, which is negative if it has room to spare. It goes furthest at an
// end, or where it passes a point of the compass.
pub fn Edge.overshoot(self) -> F64 {
  var parts: List<F64> = [0.0, 1.0]
  if @bend != 0 {
    circle = @circle()
    for quarter in -4..=4 {
      parts.push((F64(quarter) * math.pi / 2.0 - circle.from) / circle.sweep)
    }
  }

  var most = -480.0
  for (x, y) in parts.filter(it => 0.0 <= it <= 1.0).map(it => @at(it)) {
    most = max(most, max((x - 480.0).abs(), (y - 480.0).abs()) - 480.0)
  }

  most
}

// Any point of it is rounded to one that's on the board.
pub fn Edge.is_on_board(self) -> Bool { @overshoot() <= 0.500001 }

// It's on the board, and would leave it if it were bent a hair further toward `wanted`.
pub fn Edge.stops_short_of(self, wanted: Int) -> Bool {
  min(0, wanted) <= @bend <= max(0, wanted)
    and @is_on_board()
    and Edge { ..self, bend: @bend + 2 * wanted.sign() }.overshoot() > 1e-8
}
