// The changes that can be made to an outline. Each returns a new one, and keeps it on the board.
import ./arcs { box_round_edge, fitted, fitted_bend, stopped_at_edge }
import ./geometry { Bounds, Point, board_size, bounds, on_board }
import ./outline {
  Bend, Corner, Outline, along_arc, bend_through, full_bend, max_corners, quarter_bend,
}

// A bend that's this near to straight, or to a quarter circle, is taken to be that.
const bend_snap = 24

// An outline can't be resized to less than this across.
const least_size = 20.0

// From a point to itself and its neighbors.
const nearest_first = [(0, 0), (0, 1), (0, -1), (1, 0), (-1, 0), (1, 1), (1, -1), (-1, 1), (-1, -1)]

// This goes round the true arcs, which may peak between two of their traced points.
pub fn box_round(outline: Outline) -> Bounds {
  var extremes = List<Point>()
  for i, corner in outline.corners {
    box = box_round_edge(corner.point(), outline.after(i).point(), corner.bend)
    extremes.push(on_board(F64(box.left), F64(box.top)))
    extremes.push(on_board(F64(box.right), F64(box.bottom)))
  }

  bounds(extremes)
}

pub fn edge_middle(outline: Outline, edge: Size) -> Point {
  along_arc(
    outline.corners[edge].point(),
    outline.after(edge).point(),
    outline.corners[edge].bend,
    0.5,
  )
}

pub fn move_corner(take outline: Outline, index: Size, to: Point) -> Outline {
  outline.corners[index] = moved(outline.corners[index], F64(to.x), F64(to.y))
  fitted(outline)
}

pub fn bend_edge(take outline: Outline, edge: Size, through: Point) -> Outline {
  bend = bend_through(outline.corners[edge].point(), outline.after(edge).point(), through)
  with_bend(outline, edge, bend)
}

// Bends an edge further out of its outline, or further in if the amount is negative.
pub fn bulge_edge(take outline: Outline, edge: Size, amount: Int) -> Outline {
  // A trace only starts from the first corner if the outline was drawn clockwise.
  outward = if outline.trace().corners[0] == 0 { amount } else { -amount }
  bend = (outline.corners[edge].bend + outward).clamp(-full_bend, full_bend)
  with_bend(outline, edge, bend)
}

fn with_bend(take outline: Outline, edge: Size, bend: Bend) -> Outline {
  wanted =
    [0, quarter_bend, -quarter_bend].first_where(it => (it - bend).abs() <= bend_snap) else bend
  stop = stopped_at_edge(outline.corners[edge].point(), outline.after(edge).point(), wanted)

  // An arc that rounding has left a hair past the stop isn't pulled back by bending it further.
  outline.corners[edge].bend =
    outline.corners[edge].bend.clamp(min(stop, wanted), max(stop, wanted))
  outline
}

// Adds a corner in the middle of an edge, if there's room, and leaves the curve as it was.
pub fn split_edge(take outline: Outline, edge: Size) -> Outline? {
  if outline.corners.size == max_corners { return none }
  half = ((F64(outline.corners[edge].bend) / F64(full_bend)).atan() / 2.0).tan()
  bend = (half * F64(full_bend)).round().to_int_clamped(-full_bend, full_bend)
  middle = joint(outline, edge, bend)
  outline.corners[edge].bend = bend
  outline.corners.insert(edge + 1, Corner { x: middle.x, y: middle.y, bend })
  fitted(outline)
}

// Where the two halves of an edge meet. Rounding its middle can push a half off the board, and that
// may take much of its bend to put right, so a neighboring point is used if it costs less.
fn joint(outline: Outline, edge: Size, bend: Bend) -> Point {
  (start, end) = (outline.corners[edge].point(), outline.after(edge).point())
  middle = edge_middle(outline, edge)
  nearest_first
      .map(((dx, dy)) => on_board(F64(middle.x + dx), F64(middle.y + dy)))
      .min_by(it => -fitted_bend(start, it, bend).abs() - fitted_bend(it, end, bend).abs())
    else panic("there are nine to choose from")
}

// A straight edge closes the gap. This is none if only three corners are left.
pub fn remove_corner(take outline: Outline, index: Size) -> Outline? {
  size = outline.corners.size
  if size == 3 { return none }
  outline.corners[(index + size - 1) % size].bend = 0
  _ = outline.corners.remove(index)
  outline
}

// The outline stops at the edge of the board, and isn't squashed against it.
pub fn shift(outline: Outline, dx: Int, dy: Int) -> Outline {
  box = box_round(outline)
  (x, y) =
    (dx.clamp(-box.left, board_size - box.right), dy.clamp(-box.top, board_size - box.bottom))
  Outline { ..outline, corners: outline.corners.map(it => moved(it, F64(it.x + x), F64(it.y + y))) }
}

// Scales it from its top left, as if its bottom right had been pulled by this much.
pub fn resize(outline: Outline, dx: Int, dy: Int) -> Outline {
  box = box_round(outline)
  (width, height) = (F64(max(box.right - box.left, 1)), F64(max(box.bottom - box.top, 1)))
  wanted = 1.0 + (F64(dx) * width + F64(dy) * height) / (width * width + height * height)
  most = min(F64(board_size - box.left) / width, F64(board_size - box.top) / height)
  scale = min(max(wanted, least_size / max(width, height)), max(most, 1.0))
  corners = outline.corners.map(it => {
    moved(
      it,
      F64(box.left) + F64(it.x - box.left) * scale,
      F64(box.top) + F64(it.y - box.top) * scale,
    )
  })

  fitted(Outline { ..outline, corners })
}

pub fn mirror(outline: Outline) -> Outline {
  box = box_round(outline)
  corners =
    outline.corners.map(it => Corner { ..it, x: box.left + box.right - it.x, bend: -it.bend })
  Outline { ..outline, corners }
}

fn moved(corner: Corner, x: F64, y: F64) -> Corner {
  point = on_board(x, y)
  Corner { ..corner, x: point.x, y: point.y }
}
