// What's typed in a name or a time, from its first key until it's in the story.
//
// An entry can move or change whatever is under the pointer. So if a press leaves the field, the
// entry waits until that press has landed, and then goes in ahead of any change that it makes.
import ./editor
import ./keyframes
import ./rules/bookmark { Bookmark }
import ./rules/story { Keyframe, Reorder, Rest, Story }
import ./rules/timing { Frame }
import ./studio

// A finger's click comes just after it's lifted, and none comes after its drag.
const wait_for_click = 400ms

pub type Entry = name(Text) | frame(Int) | rest(Rest)

// The icon whose field is being typed in, which the page may since have moved on from.
var typed_for: Bookmark? = none
var waiting: (Bookmark, Entry)? = none

// The fields are drawn anew each time that this goes up.
var fresh_starts = 0

pub live has_begun = @typed_for is not none

// The entry that's waiting, and its icon's index. Another tab may have removed that icon.
live due: (Size, Entry)? = if @waiting is some((icon, entry)) {
  icon.find_in(studio.story).map(index => (index, entry))
} else {
  none
}

// The story as it will be once that entry is in it.
live preview = with_entry(studio.story)

// The field inside keeps its text and the focus when `index` changes.
pub view Field(label: Str, index: Size, children: view()) {
  <label
    key={@fresh_starts}
    on.input={if not @has_begun { begin(index) }}
    on.change={@typed_for = none}
    on.focusout={@typed_for = none}
  >
    {label}
    children()
  </label>
}

fn begin(index: Size) {
  @typed_for = Bookmark { story: studio.story, index }
  enter()
}

// A field's `on.change` calls this, with the index of the icon that it's showing.
pub fn submit(index: Size, entry: Entry) {
  @waiting = (@typed_for else Bookmark { story: studio.story, index }, entry)
  if not await_press.running { enter() }
}

// Call this as a press begins on something that an entry could move or change.
pub fn hold() {
  if @has_begun { await_press() }
}

// A finger's drag would leave the focus in the field, so whatever can be dragged takes it by this.
pub fn leave_for(id: Str, press: PointerEvent) {
  if @has_begun and (press.touch or press.pen) { move_focus(id) }
}

// Text that doesn't read is only cleared when a person moves the focus, so the fields start over.
action move_focus(id: Str) {
  restart if running

  Window.focus(id)
  await next_draw()
  @fresh_starts += 1
}

action await_press() {
  restart if running

  await Window.wait_for(["pointerup", "pointercancel", "contextmenu"])
  await race(() => await Window.wait_for(["click"]), () => await sleep(wait_for_click))
  enter()
}

// Puts any entry that's waiting in the story, as one step of Undo. That may change the icons'
// order, so a caller that has an index takes it through the result.
pub fn enter() -> ignorable Reorder {
  await_press.stop()
  next = @due
  @waiting = none
  (index, entry) = next else return Reorder {}
  if entry is :frame(frame) {
    return Reorder { from: index, to: keyframes.move(index, frame) }
  }

  studio.change(story => apply(edit story, index, entry))
}

fn apply(edit story: Story, index: Size, entry: Entry) -> Reorder {
  match entry {
    :name(name) => story.keyframes[index].icon.name = name
    :rest(rest) => story.keyframes[index].rest = rest
    :frame(frame) => return Reorder { from: index, to: story.move(index, frame) }
  }

  Reorder {}
}

fn with_entry(take story: Story) -> (Story, Reorder) {
  order = if @due is some((index, entry)) { apply(edit story, index, entry) } else { Reorder {} }
  (story, order)
}

// A keyframe as its fields should show it.
pub fn keyframe_at(index: Size) -> Keyframe? {
  (story, order) = @preview
  story.keyframes.get(order.place_of(index))
}

// Where a keyframe that's dragged to a frame will land.
pub fn landing(index: Size, wanted: Int) -> Frame {
  (story, order) = @preview
  story.landing(order.place_of(index), wanted)
}

// Changes the step that's showing, whose icons the entry that's waiting may be about to part.
pub fn change_step<E>(make_change: fn(edit Story) fails E) fails E {
  var changed = copy studio.story
  make_change(edit changed)
  (both, _) = with_entry(changed)
  studio.change(story => story = both)
}
