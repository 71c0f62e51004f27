// What's typed in a name or a time, from its first key until it can go into the story. The top of
// commands.stet says why it may have to wait, and what happens then.
import ./commands
import ./rules/bookmark { Bookmark }
import ./rules/entry { Entry }
import ./rules/story { Keyframe, Reorder, Story }
import ./rules/timing { Frame }
import ./studio

// A finger's click comes just after it's lifted, and none comes after its drag.
const wait_for_click = 400ms

// The icon whose field is being typed in, which the page may since have moved on from.
var typed_for: Bookmark? = none
var waiting: (Bookmark, Entry)? = none

// The fields are drawn anew each time that this goes up.
var fresh_starts = 0

pub live has_begun = @typed_for is not none

// The entry that's waiting, and its icon's index. Another tab may have removed that icon.
live due: (Size, Entry)? = if @waiting is some((icon, entry)) {
  icon.find_in(studio.story).map(index => (index, entry))
} else {
  none
}

// The story as it will be once that entry is in it.
data Preview { story: Story, order: Reorder? }

live preview: Preview = {
  var story = copy studio.story
  order = apply_entry(edit story)
  Preview { story, order }
}

// The field inside keeps its text and the focus when `index` changes.
pub view Field(label: Str, index: Size, children: view()) {
  <label
    key={@fresh_starts}
    on.input={if not @has_begun { begin(index) }}
    on.change={@typed_for = none}
    on.focusout={@typed_for = none}
  >
    {label}
    children()
  </label>
}

fn begin(index: Size) {
  @typed_for = Bookmark { story: studio.story, index }
  commands.enter()
}

// A field's `on.change` calls this, with the index of the icon that it's showing.
pub fn submit(index: Size, entry: Entry) {
  @waiting = (@typed_for else Bookmark { story: studio.story, index }, entry)
  if not await_press.running { commands.enter() }
}

// The screens and the timeline's track call this for every press that begins inside them.
pub fn hold() {
  if @has_begun { await_press() }
}

// A finger's drag would leave the focus in the field, so whatever can be dragged takes it by this.
pub fn leave_for(id: Str, press: PointerEvent) {
  if @has_begun and (press.touch or press.pen) { move_focus(id) }
}

// Text that doesn't read is only cleared when a person moves the focus, so the fields start over.
action move_focus(id: Str) {
  restart if running

  Window.focus(id)
  await next_draw()
  @fresh_starts += 1
}

action await_press() {
  restart if running

  await Window.wait_for(["pointerup", "pointercancel", "contextmenu"])
  await race(() => await Window.wait_for(["click"]), () => await sleep(wait_for_click))
  commands.enter()
}

// Ends the wait, and hands over the entry with its icon's index.
pub fn take_entry() -> (Size, Entry)? {
  await_press.stop()
  next = @due
  @waiting = none
  next
}

// Puts the entry in a copy of the story, and leaves it waiting.
pub fn apply_entry(edit story: Story) -> Reorder? {
  (index, entry) = try @due
  entry.apply(edit story, index)
}

// A keyframe as its fields should show it.
pub fn keyframe_at(shown: Size) -> Keyframe? {
  @preview.story.keyframes.get(place_in_preview(shown))
}

// Where a keyframe that's dragged to a frame will land.
pub fn landing(shown: Size, wanted: Int) -> Frame {
  @preview.story.landing(place_in_preview(shown), wanted)
}

fn place_in_preview(shown: Size) -> Size { @preview.order?.place_of(shown) else shown }
