import ./helpers { point, spot }

// The dots are on one level line, each at this x, with or without a pin.
fn clicked(places: [(Int, Bool)], x: Int) -> Size? {
  dots = List.filled_by(places.size, i => Dot {
    spot: spot(i, 0),
    at: point(places[i].0, 100),
    has_pin: places[i].1,
    is_ruled_out: false,
  })

  clicked_dot(dots, point(x, 100))?.spot.outline
}

// A pin hides a corner that's painted before it, but not one that's painted after.
expect clicked([(120, false), (100, true)], 120) == 1
expect clicked([(100, true), (120, false)], 120) == 1
expect clicked([(100, true), (110, false)], 100) == 0

// Of two pins that overlap, it's the one on top, even where the other is nearer.
expect clicked([(100, true), (120, true)], 100) == 1
expect clicked([(100, true), (120, true)], 80) == 0

// Beside them all it's the nearest that's in reach, with a pin before a corner in the same place.
expect clicked([(100, false), (100, true), (100, true), (100, false)], 170) == 2
expect clicked([(100, true), (180, false)], 150) == 1
expect clicked([(100, true)], 171) is none
