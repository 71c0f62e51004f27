// A press on the drawing board, from when it begins until it's let go. The story only changes then,
// so a whole drag is one step to undo, and one that's interrupted leaves no trace.
import ./editor
import ./rules/geometry { Point, distance }
import ./rules/gesture { Grip, dragged, grip_at }
import ./rules/icon { Icon }

// `icon` is what was open when the press began. It's a click until it has gone further than
// `slack`.
data Press {
  pointer: Int,
  icon: Icon,
  outline: Size,
  grip: Grip,
  start: Point,
  end: Point,
  slack: F64,
  has_moved: Bool = false,
}

var last_press: Press? = none

// Undo, or another tab, may change the icon under a press, which ends it.
live press: Press? = if @last_press is some(last) and last.icon == editor.icon {
  last
} else {
  none
}

// The icon as it would be if the pointer were let go now.
pub live draft: Icon = {
  var icon = editor.icon
  if @press is some(held) and held.has_moved {
    before = icon.outlines[held.outline]
    icon.outlines[held.outline] = dragged(before, held.grip, held.start, held.end, editor.spacing)
  }

  icon
}

// Once the board has gone, it won't hear the pointer being let go.
task drop_when_left {
  restart on editor.index, editor.screen

  cancel()
}

// `reach` is how far from a handle still counts as on it.
pub fn begin(pointer: Int, point: Point, reach: F64) {
  if @press is some(held) and held.pointer != pointer { return }
  @last_press = none
  (index, grip) =
    grip_at(editor.icon, editor.selected, point, reach) else return editor.select(none)
  editor.select(index, corner_index: if grip is :corner(corner) { corner } else { none })
  @last_press = Press {
    pointer,
    icon: editor.icon,
    outline: index,
    grip,
    start: point,
    end: point,
    slack: reach / 3.0,
  }
}

pub fn move(pointer: Int, point: Point) {
  if edit @last_press is some(held) and held.pointer == pointer {
    held.end = point
    if distance(held.start, point) > held.slack { held.has_moved = true }
  }
}

pub fn finish(pointer: Int) {
  held = @press else return cancel()
  if held.pointer != pointer { return }
  if held.has_moved {
    // A name that's been typed goes in first, which ends the press and its draft.
    outline = @draft.outlines[held.outline]
    editor.change_icon(it => it.outlines[held.outline] = outline)
  } else if held.grip is :edge(edge) and editor.selected == held.outline {
    editor.add_corner(edge)
  }

  cancel()
}

pub fn cancel() { @last_press = none }
