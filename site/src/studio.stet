// The story that's being worked on, and its film. Every change comes through here, so that it's
// saved and can be undone.
import storage
import extra/undo
import widgets/toasts
import ./rules/arcs { arcs_fit, count_off_board }
import ./rules/film { Film }
import ./rules/pinboard { pins_fit }
import ./rules/story { Story }
import ./rules/tidying { tidy }

// A story that's been shown, so that going back to it needn't check its pins and arcs again.
type Snapshot { story: Story }
  claim pins_fit(@story) and arcs_fit(@story)

// Earlier versions of the page saved here, where a browser that's killed can lose a minute's work.
live older_save = storage.slot("story", Story.sample())

live saved =
  storage.slot("story", @older_save.value, area: :unsent, on.outside_change: follow_other_tab())

pub var film = Film(tidied(@saved.value))
var history = undo.History<Snapshot>.new(max_steps: 200)

pub live story = @film.story
pub live can_undo = @history.can_undo()
pub live can_redo = @history.can_redo()

pub live is_save_unreadable =
  @saved.is_unreadable or (@saved.found is none and @older_save.is_unreadable)

task report_on_opening { report_arcs(@saved.value) }

// Makes a change as one step of the history. If it fails, it changes nothing. Only `commands` calls
// this, so a control calls `commands.change`.
pub fn commit<R: Owned, E>(make_change: fn(edit Story) -> R fails E) -> R fails E {
  var changed = copy @story
  answer = make_change(edit changed)
  report_arcs(changed)
  broken = tidy(edit changed)
  if broken > 0 {
    toasts.show("That removed {broken.with_noun("pin", "pins")}, which no longer fit.")
  }

  if changed != @story {
    @history.record(snapshot())
    save(changed)
  }

  answer
}

pub fn undo_change() {
  var earlier = snapshot()
  if @history.undo(edit earlier) { save(earlier.story) }
}

pub fn redo_change() {
  var later = snapshot()
  if @history.redo(edit later) { save(later.story) }
}

fn snapshot() -> Snapshot { Snapshot { story: @film.story } }

fn save(next: Story) {
  proved require pins_fit(next) and arcs_fit(next)

  @film = Film(next, earlier: @film)
  @saved.set(next)
}

fn follow_other_tab() {
  // If the save has been erased, the open story is the only copy.
  theirs = @saved.found else return @saved.set(@story)
  if theirs == @story { return }
  report_arcs(theirs)
  @film = Film(tidied(theirs), earlier: @film)

  // Undoing from here would erase the other tab's work.
  @history.clear()
}

// A story that comes from outside may have been edited by hand.
fn tidied(take loaded: Story) -> Story {
  claim pins_fit(result) and arcs_fit(result)

  _ = tidy(edit loaded)
  loaded
}

// Edits keep their own arcs on the board, but earlier versions of the page let them run off it. The
// notice stays until it's dismissed, since the page may have opened out of sight.
fn report_arcs(unfitted: Story) {
  count = count_off_board(unfitted)
  if count == 0 { return }
  (arcs, them) = (count.with_noun("arc", "arcs"), if count == 1 { "it" } else { "them" })
  toasts.show("Changed {arcs} that ran off the board, by making {them} shallower.", duration: 0s)
}
