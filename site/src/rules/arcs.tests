import ./circles { Edge, edges_of }
import ./helpers { story_of }
import ./library { Starter }
import ./outline { Corner }

test "an edge fits just if its true curve rounds onto the board" (from: Corner, to: Corner) {
  for bend in -full_bend..=full_bend by 25 {
    overshoot = Edge { start: from.point(), end: to.point(), bend }.overshoot()
    if overshoot.is_near(0.5, 1e-6) { continue }
    expect edge_fits(from.point(), to.point(), bend) == (overshoot < 0.5)
  }
}

test "each arc of an old story is left alone, or is counted and made just shallow enough" (
  outlines: [Outline; 3],
) {
  before = story_of([[outlines[0]], [outlines[1], outlines[2]]])
  var after = copy before
  fit_arcs(edit after)
  (old_edges, new_edges) = (edges_in(before), edges_in(after))
  var changed = 0
  for i, edge in new_edges {
    expect edge.is_on_board() and Edge { ..edge, bend: old_edges[i].bend } == old_edges[i]
    if edge != old_edges[i] {
      expect edge.stops_short_of(old_edges[i].bend)
      changed += 1
    }
  }

  expect new_edges.size == old_edges.size and count_off_board(before) == changed
}

fn edges_in(story: Story) -> List<Edge> {
  story.keyframes.flat_map(it => it.icon.outlines.flat_map(edges_of))
}

test "the ready-made icons are on the board" (starter: Starter) {
  expect starter.icon().outlines.flat_map(edges_of).all(it => it.is_on_board())
}
