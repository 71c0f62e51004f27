import ./playback { bezier }

expect Easing.all.map(it => it.progress(10, 40)) == [78, 125, 31, 219]

test "a morph never runs backward" (easing: Easing, elapsed: Frame, span: Frame) {
  expect easing.progress(elapsed, span) <= easing.progress(elapsed + 1, span)
}

test "the curve that's exported is the one that the page plays" (easing: Easing, elapsed: u8) {
  numbers = easing.spline.split(' ').list().filter_map(word => word.to_float())
  [x1, y1, x2, y2] = numbers else panic("a spline has four numbers")
  t = F64(elapsed) / 255.0
  expect bezier(x1, x2, t).is_near(t, 0.0001)
  expect (bezier(y1, y2, t) * F64(complete)).is_near(F64(easing.progress(elapsed, 255)), 0.55)
}
