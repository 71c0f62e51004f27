import math
import vectors { vec2 }
import ../circles { edges_of }
import ./contour { contour_of }
import ./curve { turned }
import ./nearness { is_within_3_units, samples_of }
import ./path { loops_of_path }

// The path is in board units. Whatever else a test asks, the outline has to follow it.
fn fit(path: Str) -> Outline {
  curves = loops_of_path(path)[0]
  outline = outline_for(contour_of(curves))
  expect is_within_3_units(outline, samples_of(curves))
  expect edges_of(outline).all(it => it.is_on_board())
  outline
}

// Each corner, from the left, with a ~ if its edge is bent.
fn corners_of(path: Str) -> Text {
  corners = fit(path).corners.sorted_by(it => (it.x, it.y))
  corners.map(it => "{it.x},{it.y}{if it.bend == 0 { "" } else { "~" }}").join(" ")
}

test "a straight stretch or a quarter circle is one edge, however it's written" {
  path = each(
    "M100 100H500a200 200 0 0 1 200 200V700H100z",
    "M300 100H400 500c110.46 0 200 89.54 200 200V700H100V100",
    "M99.6 100.4C200 100 300 100 500 100c110 0 200 90 200 200Q700 500 700 700H100z",
    "M641.42 158.58Q700 217.16 700 300V700H100V100H500Q582.84 100 641.42 158.58",
  )

  expect corners_of(path) == "100,100 100,700 500,100~ 700,300 700,700"
}

test "a rounded square has eight corners, wherever it starts and however small they are" {
  r = each(4, 10, 80, 185)
  (side, turn) = (400 - 2 * r, "a{r} {r} 0 0 1")
  path = "M300 100h{side / 2}{turn} {r} {r}v{side}{turn}-{r} {r}h-{side}{turn}-{r}-{r}"
    + "v-{side}{turn} {r}-{r}z"
  corners = fit(path).corners
  expect corners.size == 8 and corners.count(it => it.bend == 0) == 4
  expect corners.all(it => [it.x, it.y].any(at => at == 100 or at == 500))
}

test "a circle has its four compass points, even if it touches the edges" {
  path = each(
    "M0 480a480 480 0 1 0 960 0a480 480 0 1 0-960 0z",
    "M480 0C215 0 0 215 0 480s215 480 480 480 480-215 480-480S745 0 480 0",
  )

  expect corners_of(path) == "0,480~ 480,0~ 480,960~ 960,480~"
}

test "a circle that's written as one arc has four corners" {
  expect fit("M480 0a480 480 0 1 0 .001 0z").corners.size == 4
}

test "a loop of two edges gets a third corner on its arc" {
  expect corners_of("M100 500a200 200 0 0 1 400 0z") == "100,500~ 300,300~ 500,500"
}

fn polygon_round(count: Int, radius: fn(Int) -> F64) -> Text {
  points = List.filled_by(count, i => {
    angle = math.tau * F64(i) / F64(count)
    (x, y) = (480.0 + radius(i) * angle.cos(), 480.0 + radius(i) * angle.sin())
    "{(x * 2.5).round() / 2.5} {(y * 2.5).round() / 2.5}"
  })

  "M{points.join(" ")}"
}

test "a circle that's written as many short lines has few corners" {
  expect fit(polygon_round(each(64, 100, 360, 2000), _ => 400.0)).corners.size <= 6
}

test "sixty sharp corners are kept, and more are refused" {
  expect fit(polygon_round(60, i => F64(400 + i % 2 * 40))).corners.size == 60
  expect fit(polygon_round(62, i => F64(400 + i % 2 * 40))) fails Refusal.too_many_corners
}

test "a smooth loop that would take too many corners is refused" {
  expect fit(
    "M20 500{"a5 5 0 0 1 10 0a5 5 0 0 0 10 0".repeat(45)}V900H20z"
  ) fails Refusal.too_many_corners
}

test "a loop that's up to 2 units off the board is followed along its edge, but no further" {
  expect corners_of("M-2-2H962V962H-2z") == "0,0 0,960 960,0 960,960"
  expect fit("M-2 480a1 1 0 1 0 964 0a1 1 0 1 0-964 0z").corners.size <= 24
  expect fit(each("M-2.1 0H9V9z", "M0 0V962.1H9z", "M2-1e302V9H5")) fails Refusal.off_board
}

test "a sliver still becomes an outline" {
  expect fit(each("M100 100h500v.2h-500z", "M100 100h2v.1h-4v-.1z")).corners.size <= 4
}

// In tenths of a unit.
type Place = Int where 0 <= it <= 9600

type Stroke =
  | line
  | quadratic(Place, Place)
  | cubic(Place, Place, Place, Place)
  | arc(Place, Place, tilt: u8, is_large: Bool, is_clockwise: Bool)

data Move { stroke: Stroke, x: Place, y: Place }
type Moves = List<Move> where 2 <= it.size <= 5

fn written(move: Move) -> Text {
  end = pair(move.x, move.y)
  match move.stroke {
    :line => "L{end}"
    :quadratic(x, y) => "Q{pair(x, y)} {end}"
    :cubic(a, b, c, d) => "C{pair(a, b)} {pair(c, d)} {end}"
    :arc(x, y, tilt, is_large, is_clockwise) =>
      "A{pair(x, y)} {tilt} {if is_large { 1 } else { 0 }} {if is_clockwise { 1 } else { 0 }} {end}"
  }
}

fn pair(x: Int, y: Int) -> Text { "{F64(x) / 10.0} {F64(y) / 10.0}" }

test "any loop of a few curves on the board is followed, and keeps its sharp corners" (
  moves: Moves,
) {
  set_time_limit(120s)
  last = moves[moves.size - 1]
  path = "M{pair(last.x, last.y)}{moves.map(written).join("")}"
  curves = loops_of_path(path).first() else return
  contour = contour_of(curves)
  if contour.is_negligible() or overshoot(contour.points) > 2.0 { return }
  corners = fit(path).corners.map(it => it.point())
  expect contour.sharp_corners().all(i => corners.has(nearest_unit(contour.points[i])))
}

// In tenths of a unit.
type Radius = Int where 40 <= it <= 1000
type Side = Int where 400 <= it <= 4000

test "a rounded box is four lines and four arcs, at any size and angle" (
  radius: Radius,
  width: Side,
  height: Side,
  degrees: u8,
) {
  (r, w, h) = (F64(radius) / 10.0, F64(width) / 20.0, F64(height) / 20.0)
  ends = [(w, h), (h, w), (w, h), (h, w)].flat_map(((along, out)) => {
    [vec2(-along, -out - r), vec2(along, -out - r)]
  })

  points = List.filled_by(8, i => turned(ends[i], F64(degrees) + F64(i / 2 * 90)) + 480.0)
  sides = List.filled_by(4, i => {
    (end, next) = (points[2 * i + 1], points[(2 * i + 2) % 8])
    "L{end.x} {end.y}A{r} {r} 0 0 1 {next.x} {next.y}"
  })

  corners = fit("M{points[0].x} {points[0].y}{sides.join("")}").corners
  expect corners.size == 8 and corners.count(it => it.bend == 0) == 4
  expect points.all(point => corners.any(it => it.point() == nearest_unit(point)))
}

test "a circle of four Bézier curves has at most four corners, wherever it is" (
  radius: Side,
  x: u8,
  y: u8,
) {
  (r, k) = (F64(radius) / 10.0, (F64(radius) * 0.5523).round() / 10.0)
  start = pair(4700 + Int(x), 4700 + Int(y) - radius)
  path = "M{start}c{k} 0 {r} {r - k} {r} {r}s{k - r} {r} {-r} {r}s{-r} {k - r} {-r} {-r}"
    + "s{r - k} {-r} {r} {-r}"
  expect fit(path).corners.size <= 4
}
