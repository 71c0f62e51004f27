// What a control calls to change the story, or to go to one of its icons or steps.
//
// A name or a time that's been typed may still be waiting to go into the story. That's because it
// can move whatever is under the pointer, so `typing` holds it back until the press that left its
// field has landed. The commands here keep the rule for that, so that no control has to:
//
//   The entry goes in first, as its own step of Undo. The command then acts on what was showing,
//   wherever the entry has put that.
//
// So give a command the index that the page shows. A new button needs nothing from `typing`, and
// most just need `change`.
import ./editor
import ./player
import ./rules/entry { Entry }
import ./rules/story { Reorder, Story }
import ./sketching
import ./studio
import ./typing

// Makes a change as one step of Undo. To change the open icon, read `editor.index` in the closure.
pub fn change<R: Owned, E>(make_change: fn(edit Story) -> R fails E) -> R fails E {
  enter()
  studio.commit(make_change)
}

// Changes how a step's two icons are paired. The entry may part those, so the change is worked out
// before it goes in. If the change fails, the entry goes on waiting.
pub fn change_step<E>(make_change: fn(edit Story) fails E) fails E {
  var changed = copy studio.story
  make_change(edit changed)
  _ = typing.apply_entry(edit changed)
  change(story => story = copy changed)
}

// The icon is left open.
pub fn move_icon(shown: Size, frame: Int) { _ = set(place_after_entry(shown), :frame(frame)) }

pub fn open_icon(shown: Size) { editor.open_icon(place_after_entry(shown)) }

pub fn remove_open_icon() {
  enter()
  sketching.finish_or_cancel()
  index = editor.index
  studio.commit(story => story.remove(index))
  editor.select(none)
  editor.open_icon(max(index - 1, 0))
}

// Shows a step on the Match screen, at the frame that `frame_in` gives for it.
pub fn go_to_step(shown: Size, frame_in: fn(Size) -> Int) {
  editor.inspect(frame_in(enter()?.step_of(shown) else shown))
}

// Keeps one of the current step's icons on the Match screen, and returns its index there.
pub fn stay_on_icon(shown: Size) -> Size {
  shown_step = player.phase.step
  order = enter() else return shown
  index = order.place_of(shown)
  step = max(order.step_of(shown_step), index - 1)
  if step != player.phase.step { player.seek(studio.story.middle_of(step)) }
  index
}

// Keeps the playhead where it's been dragged to.
pub fn stay_on_frame() {
  frame = player.frame
  enter()
  if player.frame != frame { player.seek(frame) }
}

pub live can_undo = studio.can_undo or not sketching.points.is_empty()

// Redo could put another icon under the pen's corners.
pub live can_redo = studio.can_redo and sketching.points.is_empty()

// While the pen has corners on the board, they're the latest thing to undo.
pub fn undo() {
  enter()
  if sketching.points.is_empty() { studio.undo_change() } else { sketching.take_back_corner() }
}

pub fn redo() {
  enter()
  if @can_redo { studio.redo_change() }
}

// Puts any entry that's waiting in the story, and returns how its icon moved, if it was a time.
// Outside this file, only `typing` calls it, for an entry that no command has put in.
pub fn enter() -> ignorable Reorder? {
  (index, entry) = try typing.take_entry()
  set(index, entry)
}

fn place_after_entry(shown: Size) -> Size { enter()?.place_of(shown) else shown }

// Moving an icon in time closes the pen's outline, and opens that icon.
fn set(index: Size, entry: Entry) -> Reorder? {
  if entry is :frame(_) { sketching.put_down() }
  order = try studio.commit(story => entry.apply(edit story, index))
  editor.follow(order.place_of(editor.index))
  editor.open_icon(order.to)
  order
}
