import ./crossings { is_twisted }

test "no ready-made outline crosses itself" (starter: Starter) {
  expect not starter.icon().outlines.any(outline => is_twisted(outline.trace().ring.points))
}
