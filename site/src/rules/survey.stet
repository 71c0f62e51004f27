// Measurements of a ring, for the search in route.stet. Distances round a ring are in laps, and
// positions are relative to its middle and its size, so that unlike rings can be compared.
import ./geometry { Point, distance, turn }
import ./ring { Ring, grain }

// The search looks at about this many spots on a ring, besides its sharp corners.
const stops_per_lap = 56

// A turn of more than this many radians is a corner, and not part of a curve.
const sharp_turn = 0.55

// A spot that the search may match with one on the other ring. `sharpness` is the angle that the
// ring turns through there, if it's a corner. It's negative for a dent.
pub data Stop { place: Int, laps: F64, x: F64, y: F64, sharpness: F64 }

// `distances` has the distance to each of the ring's points. It and `stops` go on for two laps.
pub type Survey { distances: List<F64>, pub readonly stops: List<Stop> = [] }

// There's always a stop at each of the points that are `pinned`.
pub fn Survey.new(ring: Ring, pinned: [Int]) -> Survey {
  var survey = Survey { distances: distances_round(ring) }
  first_lap = centered(survey.choose_places(ring, pinned).map(place => survey.stop_at(ring, place)))
  second_lap = first_lap.map(it => Stop { ..it, place: it.place + ring.lap(), laps: it.laps + 1.0 })
  survey.stops = first_lap + second_lap
  survey
}

pub fn Survey.stops_in_lap(self) -> Int { @stops.size / 2 }

pub fn Survey.stop_index(self, place: Int) -> Int { @stops.partition_point(it => it.place < place) }

pub fn Survey.laps_at(self, place: Int) -> F64 {
  edge = place / grain
  @distances[edge] + (@distances[edge + 1] - @distances[edge]) * F64(place % grain) / F64(grain)
}

pub fn Survey.place_at(self, laps: F64) -> Int {
  edge = (@distances.partition_point(it => it <= laps) - 1).clamp(0, @distances.size - 2)
  part = (laps - @distances[edge]) / (@distances[edge + 1] - @distances[edge])
  edge * grain + (part * F64(grain)).round().to_int_clamped(0, grain)
}

fn distances_round(ring: Ring) -> List<F64> {
  var distances: List<F64> = [0.0]
  for i in 0..2 * ring.points.size {
    // Even an edge between two points that coincide gets some length, so no distance repeats.
    distances.push(distances[i] + max(distance(ring.point(i), ring.point(i + 1)), 0.1))
  }

  perimeter = distances[ring.points.size]
  distances.map(it => it / perimeter)
}

// A long edge gets several stops, and a curve's many short edges share a few.
fn Survey.choose_places(self, ring: Ring, pinned: [Int]) -> List<Int> {
  spacing = 1.0 / F64(stops_per_lap)
  var places = List<Int>(), last_laps = -1.0

  // Beginning at the top gives the same stops, whichever corner was drawn first.
  top = ring.top_index()
  for i in top..top + ring.points.size {
    pieces =
      ((@distances[i + 1] - @distances[i]) / spacing).round().to_int_clamped(1, stops_per_lap)
    is_due = pieces > 1 or @distances[i] - last_laps >= spacing * 0.7
    index = i % ring.points.size
    if is_due or pinned.has(index) or sharpness_at(ring, index) != 0.0 {
      for piece in 0..pieces { places.push(i * grain + piece * grain / pieces) }
      last_laps = @laps_at(places[places.size - 1])
    }
  }

  places.map(place => place % ring.lap()).sorted()
}

fn Survey.stop_at(self, ring: Ring, place: Int) -> Stop {
  point = ring.at(place)
  sharpness = if place % grain == 0 { sharpness_at(ring, place / grain) } else { 0.0 }
  Stop { place, laps: @laps_at(place), x: F64(point.x), y: F64(point.y), sharpness }
}

fn sharpness_at(ring: Ring, index: Int) -> F64 {
  (a, b, c) = (ring.point(index + ring.points.size - 1), ring.point(index), ring.point(index + 1))
  onward = (b.x - a.x) * (c.x - b.x) + (b.y - a.y) * (c.y - b.y)
  angle = F64(turn(a, b, c)).atan2(F64(onward))
  if angle.abs() > sharp_turn { angle } else { 0.0 }
}

// Moves and scales the stops so that they're round the origin, at a typical distance of 1.
fn centered(stops: [Stop]) -> List<Stop> {
  x = mean(stops, it => it.x)
  y = mean(stops, it => it.y)
  radius = max(mean(stops, it => (it.x - x).powi(2) + (it.y - y).powi(2)).sqrt(), 1.0)
  stops.map(it => Stop { ..it, x: (it.x - x) / radius, y: (it.y - y) / radius })
}

// Each stop counts for as much of the ring as is nearest to it.
fn mean(stops: [Stop], value: fn(Stop) -> F64) -> F64 {
  var total = 0.0
  for i, stop in stops {
    next = stops[(i + 1) % stops.size]
    gap = next.laps - stop.laps + if i + 1 == stops.size { 1.0 } else { 0.0 }
    total += gap * (value(stop) + value(next)) / 2.0
  }

  total
}
