// SVG's path data, which is how every outline reaches the screen or a file.
import ./geometry { Point }

// Writes points that have been magnified `scale` times. Two decimals are enough to write each end
// of a morph exactly.
pub fn path_of(points: [Point], scale: Int = 1) -> Text {
  require scale > 0
  claim if not points.is_empty() { points_in(result).size == points.size }
  claim every i, point in points {
    points_in(result)[i] == some((hundredths(point.x, scale), hundredths(point.y, scale)))
  }

  stops = points.map(it => stop_text(in_hundredths(it.x, scale), in_hundredths(it.y, scale)))
  path = "M{stops.join("L")}Z"
  proof splits_again(stops)
  path
}

// The nearest whole number of hundredths.
pub spec fn hundredths(coordinate: Int, scale: Int) -> Int {
  if scale > 0 { (coordinate * 200 + scale) / (2 * scale) } else { 0 }
}

fn in_hundredths(coordinate: Int, scale: Int) -> Int {
  require coordinate >= 0 and scale > 0
  claim result == hundredths(coordinate, scale) and result >= 0
  claim 2 * (result * scale - coordinate * 100).abs() <= scale

  (coordinate * 200 + scale) / (2 * scale)
}

fn stop_text(x: Int, y: Int) -> Text {
  proved require x >= 0 and y >= 0
  claim point_in(result) == some((x, y)) and not result.has('L')

  "{number_text(x)} {number_text(y)}"
}

fn number_text(hundredths: Int) -> Text {
  proved require hundredths >= 0
  claim number_in(result) == hundredths
  claim not result.has('L') and not result.has(' ')

  (whole, tenths, rest) = (hundredths / 100, hundredths / 10 % 10, hundredths % 10)
  if rest != 0 {
    "{whole}.{tenths}{rest}"
  } else if tenths != 0 {
    "{whole}.{tenths}"
  } else {
    "{whole}"
  }
}

// What a reader finds in a closed path of straight lines, in hundredths of a unit. A point that
// can't be read is none.
pub spec fn points_in(path: [u8]) -> [(Int, Int)?] {
  if path.size < 2 or path[0] != 'M' or path[path.size - 1] != 'Z' { return [] }
  path[1..path.size - 1].parts('L').map(stop => point_in(stop))
}

spec fn point_in(stop: [u8]) -> (Int, Int)? {
  (x, some(y)) = stop.cut(' ') else return none
  (try number_in(x), try number_in(y))
}

spec fn number_in(text: [u8]) -> Int? {
  (whole, rest) = text.cut('.')
  decimals = rest else return (try parsed_int(whole)) * 100
  if decimals.size > 2 or not decimals.all(it => it.is_digit()) { return none }
  (try parsed_int(whole)) * 100
    + (try parsed_int(decimals)) * if decimals.size == 1 { 10 } else { 1 }
}

proof fn splits_again(stops: [Text]) {
  require every stop in stops { not stop.has('L') }
  claim if not stops.is_empty() { stops.join("L").parts('L').size == stops.size }
  claim every i, stop in stops { stops.join("L").parts('L')[i] == stop }
}
