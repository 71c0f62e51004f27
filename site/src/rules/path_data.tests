import ./helpers { path, point }
import ./matching { magnification }
import ./picture { on_paper }

test "numbers are rounded to two decimals, and have no zeros after the last that counts" {
  expect path_of(path([(0, 960), (7, 10)])) == "M0 960L7 10Z"
  expect path_of(path([(1050, 1500), (1254, 1255), (4, 9995)]), scale: 1000)
    == "M1.05 1.5L1.25 1.26L0 10Z"
}

test "a path goes through the dots that are drawn over it" (x: u32, y: u32) {
  at = point(Int(x) % (960 * magnification), Int(y) % (960 * magnification))
  expect path_of([at], scale: magnification)
    == "M{on_paper(at.x, magnification)} {on_paper(at.y, magnification)}Z"
}
