// What a press on the drawing board takes hold of, and what dragging that does.
import ./geometry { Point, board_size, distance, turn }
import ./icon { Icon }
import ./outline { Outline }
import ./reshape

// The spacing of the grid that things snap to. The board is 48 of these across.
pub const grid = 20

// The part of an outline that's held.
pub type Grip = corner(Size) | edge(Size) | size | body

// The spots by which a selected outline can be reshaped.
pub fn handles(outline: Outline) -> List<(Grip, Point)> {
  count = outline.corners.size
  corners = List.filled_by(count, i => (Grip.corner(i), outline.corners[i].point()))
  edges = List.filled_by(count, i => (Grip.edge(i), reshape.edge_middle(outline, i)))
  box = reshape.box_round(outline)
  size = Point { x: min(box.right + 36, board_size - 14), y: min(box.bottom + 36, board_size - 14) }
  corners + edges + [(Grip.size, size)]
}

// The nearest handle of the selected outline, or else the frontmost outline that's under the point,
// or else one that has a corner nearby. The last is how a sliver can be picked up.
pub fn grip_at(icon: Icon, selected: Size?, point: Point, reach: F64) -> (Size, Grip)? {
  if selected is some(index) {
    nearest = handles(icon.outlines[index]).min_by(((_, at)) => distance(at, point).ordered_bits())
    if nearest is some((grip, at)) and distance(at, point) <= reach { return (index, grip) }
  }

  rings = icon.traces().map(trace => trace.ring.points)
  painted = List.filled_by(rings.size, i => i).sorted_by(i => Int(icon.outlines[i].tone))
  index = try (painted.last_where(i => surrounds(rings[i], point))
    else painted.last_where(i => rings[i].any(it => distance(it, point) <= reach)))
  (index, :body)
}

// Whether the path winds round the point, which is how SVG decides what to fill.
fn surrounds(path: [Point], point: Point) -> Bool {
  var winding = 0
  for i, a in path {
    b = path[(i + 1) % path.size]
    if a.y <= point.y < b.y and turn(a, b, point) > 0 { winding += 1 }
    if b.y <= point.y < a.y and turn(a, b, point) < 0 { winding -= 1 }
  }

  winding != 0
}

// The outline once a grip has been dragged from `start` to `end`, in steps of `spacing`.
pub fn dragged(outline: Outline, grip: Grip, start: Point, end: Point, spacing: Int) -> Outline {
  (dx, dy) = (nearest_step(end.x - start.x, spacing), nearest_step(end.y - start.y, spacing))
  match grip {
    :corner(index) => reshape.move_corner(outline, index, snapped(end, spacing))
    :edge(index) => reshape.bend_edge(outline, index, end)
    :size => reshape.resize(outline, dx, dy)
    :body => reshape.shift(outline, dx, dy)
  }
}

pub fn snapped(point: Point, spacing: Int) -> Point {
  Point { x: nearest_step(point.x, spacing), y: nearest_step(point.y, spacing) }
}

fn nearest_step(length: Int, spacing: Int) -> Int {
  (length + spacing / 2).floor_div(spacing) * spacing
}
