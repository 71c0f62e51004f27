import ./circles { Edge }
import ./outline { Corner }

test "an edge fits just if its true curve rounds onto the board" (from: Corner, to: Corner) {
  for bend in -full_bend..=full_bend by 25 {
    overshoot = Edge { start: from.point(), end: to.point(), bend }.overshoot()
    if overshoot.is_near(0.5, 1e-6) { continue }
    expect edge_fits(from.point(), to.point(), bend) == (overshoot < 0.5)
  }
}
