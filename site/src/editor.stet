// Which icon is open for drawing, what's selected in it, and the edits to those.
import widgets/toasts
import ./commands
import ./player
import ./rules/bookmark { Bookmark }
import ./rules/geometry { Point }
import ./rules/gesture { grid }
import ./rules/icon { Color, Icon, max_outlines }
import ./rules/outline { Outline, max_corners }
import ./rules/reshape
import ./sketching
import ./studio

// How much one press of a key bends an edge.
const bend_step = 50

pub table Screen | label: Str {
  draw           | "Draw"
  match          | "Match"
}

pub var screen = Screen.match
pub var is_snapping = true

// Undo or another tab may take away what these refer to, so they're only read by the lives below.
var wanted_icon: Size = 0
var wanted_outline: Size? = none
var wanted_corner: Size? = none

pub live index: Size = min(@wanted_icon, studio.story.keyframes.size - 1)
pub live icon = studio.story.keyframes[@index].icon
pub live bookmark = Bookmark { story: studio.story, index: @index }

pub live selected: Size? = if @wanted_outline is some(i) and i < @icon.outlines.size {
  i
} else {
  none
}

pub live outline: Outline? = @selected.map(i => @icon.outlines[i])

pub live corner: Size? = if @wanted_corner is some(i) and i < (@outline?.corners.size else 0) {
  i
} else {
  none
}

pub live spacing = if @is_snapping { grid } else { 1 }

// Draw opens on the icon that's showing, and Match opens where there's something to see.
pub fn show(next: Screen) {
  if next == @screen { return }
  sketching.put_down()
  @screen = next
  match next {
    :draw => open_icon(studio.story.nearest_icon(player.frame))
    :match => player.seek(studio.story.middle_of(min(@index, studio.story.step_count() - 1)))
  }
}

// Shows a frame on the Match screen.
pub fn inspect(frame: Int) {
  sketching.put_down()
  @screen = :match
  player.seek(frame)
}

pub fn open_icon(next: Size) {
  if next != @index {
    sketching.finish_or_cancel()
    select(none)
  }

  @wanted_icon = next
  player.seek(studio.story.keyframes[next].frame)
}

// The open icon has a new index. It's the same icon, so its selection and its sketch stay.
pub fn follow(moved: Size) { @wanted_icon = moved }

pub fn toggle_snapping() { @is_snapping = not @is_snapping }

pub fn select(outline_index: Size?, corner_index: Size? = none) {
  (@wanted_outline, @wanted_corner) = (outline_index, corner_index)
}

// Selects the next corner of the selected outline, or with -1 the one before.
pub fn step_corner(by: Int) {
  count = @outline?.corners.size else return
  @wanted_corner = if @corner is some(current) { (current + by).floor_mod(count) } else { 0 }
}

pub fn change_icon(make_change: fn(edit Icon)) {
  commands.change(story => make_change(edit story.keyframes[@index].icon))
}

pub fn recolor(color: Color) { change_icon(it => it.color = color) }

// Whether there's room for another outline. If there isn't, the page says so.
pub fn check_room() -> Bool {
  if @icon.outlines.size < max_outlines { return true }
  toasts.show("An icon can have up to {max_outlines} outlines.", kind: :warning)
  false
}

// Selects the new outline, or returns false if there's no room for it.
pub fn add_outline(new: Outline) -> Bool {
  if not check_room() { return false }
  change_icon(it => it.outlines.push(new))
  select(@icon.outlines.size - 1)
  true
}

pub fn replace_outline(next: Outline) {
  at = @selected else return
  change_icon(it => it.outlines[at] = next)
}

// Moves the selected corner, or else the whole outline, by one step of the grid.
pub fn nudge(right: Int, down: Int) {
  current = @outline else return
  (dx, dy) = (right * @spacing, down * @spacing)
  replace_outline(
    if @corner is some(at) {
      reshape.move_corner(current, at, Point {
        x: current.corners[at].x + dx,
        y: current.corners[at].y + dy,
      })
    } else {
      reshape.shift(current, dx, dy)
    }
  )
}

// Bends the edge after the selected corner outward, or with -1 inward.
pub fn bulge(direction: Int) {
  replace_outline(
    reshape.bulge_edge(@outline else return, @corner else return, direction * bend_step)
  )
}

// Makes the selected outline a step of the grid larger, or with -1 smaller.
pub fn grow(direction: Int) {
  replace_outline(reshape.resize(@outline else return, direction * grid, direction * grid))
}

pub fn add_corner(edge: Size) {
  if reshape.split_edge(@outline else return, edge) is some(split) {
    replace_outline(split)
    @wanted_corner = edge + 1
  } else {
    toasts.show("An outline can have up to {max_corners} corners.", kind: :warning)
  }
}

pub fn delete_corner() {
  if reshape.remove_corner(@outline else return, @corner else return) is some(rest) {
    replace_outline(rest)
    @wanted_corner = none
  } else {
    toasts.show("An outline needs at least three corners.", kind: :warning)
  }
}

// The copy is put a little to one side, so that it can be seen.
pub fn duplicate_outline() {
  twin = (@outline else return).bare()
  _ = add_outline(reshape.shift(twin, 2 * grid, 2 * grid))
}

pub fn delete_outline() {
  at = @selected else return
  change_icon(it => _ = it.outlines.remove(at))
  select(none)
}
