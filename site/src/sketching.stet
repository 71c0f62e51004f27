// The tool in hand, and the new outline that's being drawn with it.
import widgets/toasts
import ./editor
import ./rules/bookmark { Bookmark }
import ./rules/geometry { Point, distance }
import ./rules/gesture { snapped }
import ./rules/outline { Outline, max_corners }
import ./rules/sketch
import ./studio

pub table Tool | label: Str | advice: Str {
  select       | "Select"   | "Click an outline, then drag its corners. Drag a blue dot to bend an edge, or click it to add a corner."
  pen          | "Pen"      | "Click at each corner, and then on the first one again to close the outline."
  freehand     | "Freehand" | "Draw a shape in one stroke. It's closed and smoothed when you let go."
  box          | "Box"      | "Drag from one corner of the box to the opposite one."
  circle       | "Circle"   | "Drag outward from the middle of the circle."
}

// A stroke keeps a point each time that the pointer has gone this far, in board units.
const stroke_step = 5.0

pub var tool = Tool.select

// The pen's corners so far, or the path of the pointer while it's held with another tool.
pub var points = List<Point>()
pub var cursor: Point? = none
var held_pointer: Int? = none

// The icon that the points are on.
var drawn_on: Bookmark? = none

pub live can_close = @tool == :pen and @points.size >= 3

// Whether putting the pen down would add an outline. Corners that are too close together don't.
pub live has_outline = @can_close and sketched() is not none

// What's been drawn so far, as a path to show.
pub live trail: List<Point> = match @tool {
  :pen => if @cursor is some(next) and not @points.is_empty() { @points + [next] } else { @points }
  :freehand => @points
  else => sketched()?.trace().ring.points else []
}

task drop_when_left {
  restart on editor.screen

  cancel()
}

// Another tab may move or remove the icon that's being drawn on.
task stay_on_icon {
  restart on studio.story

  if @points.is_empty() { return }
  if @drawn_on?.find_in(studio.story) is some(index) {
    editor.follow(index)
    @drawn_on = editor.bookmark
  } else {
    cancel()
    toasts.show("The icon that you were drawing on has gone, with its unfinished outline.")
  }
}

// Call this before the tool or the screen changes, so that the pen's work is kept.
pub fn put_down() {
  if @can_close { finish() }
}

// Leaves no corners on the board: the pen's outline is kept if it can be closed, and anything else
// is dropped. Corners that stayed would follow to another icon or tool, or be what Undo took back.
pub fn finish_or_cancel() {
  put_down()
  cancel()
}

pub fn choose_tool(next: Tool) {
  finish_or_cancel()
  @tool = next
  if next != :select { editor.select(none) }
}

// `reach` is how near to the pen's first corner counts as on it.
pub fn press(pointer: Int, point: Point, reach: F64) {
  @drawn_on = editor.bookmark
  if @tool == :pen { return place_corner(point, reach) }
  if @held_pointer is some(other) and other != pointer { return }
  @held_pointer = pointer
  @points = [aimed(point)]
}

fn place_corner(point: Point, reach: F64) {
  corner = aimed(point)
  if @can_close and (corner == @points[0] or distance(point, @points[0]) <= reach) {
    return finish()
  }

  if @points.last() == corner or not editor.check_room() { return }
  @points.push(corner)
  if @points.size == max_corners { finish() }
}

pub fn move(pointer: Int, point: Point) {
  @cursor = aimed(point)
  if @held_pointer != pointer { return }
  if @tool != :freehand {
    @points = [@points[0], aimed(point)]
  } else if distance(@points[@points.size - 1], point) >= stroke_step {
    @points.push(point)
  }
}

pub fn release(pointer: Int) {
  if @held_pointer == pointer { finish() }
}

pub fn leave() { @cursor = none }

// The new outline is left selected, ready to be reshaped.
pub fn finish() {
  outline = sketched()
  cancel()
  if editor.add_outline(outline else return) { @tool = :select }
}

// A square in the middle of the board, which the keys can then make into any shape.
pub fn add_square() {
  choose_tool(:box)
  @points = [Point { x: 280, y: 280 }, Point { x: 680, y: 680 }]
  finish()
  Window.focus("board")
}

pub fn take_back_corner() {
  if @tool == :pen { _ = @points.pop() }
}

pub fn cancel() { (@points, @held_pointer) = ([], none) }

fn aimed(point: Point) -> Point {
  if @tool == :freehand { point } else { snapped(point, editor.spacing) }
}

fn sketched() -> Outline? {
  (first, last) = (try @points.first(), try @points.last())
  match @tool {
    :select => none
    :pen => sketch.through(@points)
    :freehand => sketch.freehand(@points)
    :box => sketch.box(first, last)
    :circle => sketch.circle(first, last)
  }
}
