// Keeping arcs on the board.
import ./geometry { Bounds, Point, board_size }
import ./icon { Icon }
import ./outline { Bend, Corner, Outline, full_bend }
import ./story { Keyframe, Story }

// An arc that only touches the edge mustn't be taken to cross it, however its floats are rounded.
const float_error = 1e-9

// The box round an edge's true curve, to the nearest unit. It's measured from the edge's start, so
// it's the same box wherever the edge is moved or mirrored to.
pub fn box_round_edge(start: Point, end: Point, bend: Bend) -> Bounds {
  [left, top, right, bottom] = reaches(start, end, bend)
  Bounds {
    left: start.x - left.round().to_int_clamped(),
    top: start.y - top.round().to_int_clamped(),
    right: start.x + right.round().to_int_clamped(),
    bottom: start.y + bottom.round().to_int_clamped(),
  }
}

// An arc may be over the edge by less than half a unit, since its points are rounded anyway.
pub fn edge_fits(start: Point, end: Point, bend: Bend) -> Bool {
  if bend == 0 { return true }
  box = box_round_edge(start, end, bend)
  min(box.left, box.top) >= 0 and max(box.right, box.bottom) <= board_size
}

// As much of a bend as an edge can have before its arc goes past the edge of the board.
pub fn stopped_at_edge(start: Point, end: Point, wanted: Bend) -> Bend {
  claim edge_fits(start, end, result)
  claim min(wanted, 0) <= result <= max(wanted, 0)

  // An arc that doesn't cross the edge always fits. Asking both saves proving that of floats.
  var bend = wanted
  while bend != 0 and (crosses_edge(start, end, bend) or not edge_fits(start, end, bend)) {
    bend -= bend.sign()
  }

  bend
}

fn crosses_edge(start: Point, end: Point, bend: Bend) -> Bool {
  [left, top, right, bottom] = reaches(start, end, bend)
  max(left - F64(start.x), right - F64(board_size - start.x)) > float_error
    or max(top - F64(start.y), bottom - F64(board_size - start.y)) > float_error
}

// The edge's own bend if that fits, and otherwise one that just touches the edge of the board.
pub fn fitted_bend(start: Point, end: Point, bend: Bend) -> Bend {
  if edge_fits(start, end, bend) { bend } else { stopped_at_edge(start, end, bend) }
}

// Makes each arc that would leave the board just shallow enough to fit.
pub fn fitted(outline: Outline) -> Outline {
  claim outline_fits(result.unpinned())
  claim result.tone == outline.tone and result.corners.size == outline.corners.size

  // No corner moves, no arc gets deeper or changes sides, and one that fits is left alone.
  claim every i, corner in outline.corners {
    bend = result.corners[i].bend
    result.corners[i] == Corner { ..corner, bend }
      and min(corner.bend, 0) <= bend <= max(corner.bend, 0)
      and (bend == corner.bend) == edge_fits(corner.point(), outline.after(i).point(), corner.bend)
  }

  corners = List.filled_by(outline.corners.size, i => {
    corner = outline.corners[i]
    Corner { ..corner, bend: fitted_bend(corner.point(), outline.after(i).point(), corner.bend) }
  })

  Outline { ..outline, corners }
}

// allow(slow-guard): There are at most eight keyframes.
pub fn fit_arcs(edit story: Story) {
  claim arcs_fit(story)

  story.keyframes = story.keyframes.map(it => Keyframe {
    ..it,
    icon: Icon { ..it.icon, outlines: it.icon.outlines.map(fitted) },
  })
}

// How many arcs `fit_arcs` would change.
pub fn count_off_board(story: Story) -> Int {
  var count = 0
  for keyframe in story.keyframes {
    for outline in keyframe.icon.outlines {
      for i, corner in outline.corners {
        if not edge_fits(corner.point(), outline.after(i).point(), corner.bend) { count += 1 }
      }
    }
  }

  count
}

// Whether every arc is on the board, so that tracing doesn't flatten it.
pub spec fn arcs_fit(story: Story) -> Bool {
  every keyframe in story.keyframes {
    every outline in keyframe.icon.outlines { outline_fits(outline.unpinned()) }
  }
}

spec fn outline_fits(outline: Outline) -> Bool {
  every i, corner in outline.corners {
    edge_fits(corner.point(), outline.after(i).point(), corner.bend)
  }
}

// How far an edge goes from its start to the left, the top, the right and the bottom.
fn reaches(start: Point, end: Point, bend: Bend) -> [F64; 4] {
  (dx, dy, side) = (F64(end.x - start.x), F64(end.y - start.y), F64(bend.sign()))
  height = F64(bend.abs()) / F64(full_bend)
  [
    reach(-dx, -dy * side, height),
    reach(-dy, dx * side, height),
    reach(dx, dy * side, height),
    reach(dy, -dx * side, height),
  ]
}

// How far an edge goes in one direction. Its chord goes `along` that way, and would go `outward` if
// it were turned to point where the edge bulges. `height` is 1 for a half circle.
fn reach(along: F64, outward: F64, height: F64) -> F64 {
  chord = (along * along + outward * outward).sqrt()
  (wide, narrow) = (1.0 + height * height, 1.0 - height * height)

  // Unless the arc turns back, one of its ends is the furthest.
  if outward * wide <= chord * narrow { return max(along, 0.0) }
  along / 2.0 + (chord * wide - outward * narrow) / (4.0 * height)
}
