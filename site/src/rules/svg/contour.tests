import ./path { loops_of_path }

// The path is in board units.
pub fn contour_from(path: Str) -> Contour { contour_of(loops_of_path(path)[0]) }

fn sharp_in(path: Str) -> Text {
  contour = contour_from(path)
  contour.sharp_corners()
    .map(i => "{contour.points[i].x.round() + 0.0},{contour.points[i].y.round() + 0.0}")
    .join(" ")
}

test "the sharp corners are where the direction jumps" {
  (path, corners) = each(
    ("M50 0H100V100H0V0z", "100,0 100,100 0,100 0,0"),
    ("M0 0H100a4 4 0 0 1 4 4V100H0z", "0,0 104,100 0,100"),
    ("M0 50a50 50 0 0 1 100 0a50 50 0 0 1-100 0", ""),

    // These turn by 14 degrees and by 16.
    ("M0 0H100l100 25l100-25V100H0z", "0,0 200,25 300,0 300,100 0,100"),
    ("M0 0H100l100 29V100H0z", "0,0 100,0 200,29 200,100 0,100"),

    // These two are over a unit apart, but are both nearest to the same one.
    ("M9.6 10.4l.8-.8H100V100H9.6z", "10,10 100,10 100,100 10,100"),

    // A cusp is inside a curve.
    ("M0 0C100 100 0 100 100 0z", "0,0 50,75 100,0"),

    // A file's rounding often leaves a loop just short of its start.
    ("M50 0H100V100H0V.4H50z", "100,0 100,100 0,100 0,0"),
    ("M0 0H100V100H0V.6h.6z", "0,0 100,0 100,100 0,100"),
  )

  expect sharp_in(path) == corners
}

fn is_skipped(path: Str) -> Bool { contour_from(path).is_negligible() }

test is_skipped {
  "M0 0h3.9v3.9h-3.9z"   => true
  "M0 0h4v1h-4z"         => false
  "M0 0h500v.1z"         => false
  "M0 0L300 100L600 200" => true
  "M0 0L100 100V0L0 100" => false
}

fn covers_box(path: Str) -> Bool {
  contour_from(path).covers(Extent { low: vec2(0.0, 100.0), high: vec2(400.0, 300.0) })
}

test covers_box {
  "M0 100H400V300H0z"                        => true
  "M.5 100V300H400V100z"                     => true
  "M2 100V300H400V100z"                      => false
  "M0 100H400V300z"                          => false
  "M0 100H800L0 500z"                        => true
  "M0 100H780L0 490z"                        => false
  "M-30 200a1 1 0 0 1 460 0a1 1 0 0 1-460 0" => true
  "M0 200a1 1 0 0 1 400 0a1 1 0 0 1-400 0"   => false
  "M500 0h400v400h-400z"                     => false
  "M100 150h50v50z"                          => false
}

expect contour_from("M0 0l1e308 0l1e308 5z") fails Refusal.off_board
