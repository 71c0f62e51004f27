// Adding icons to the timeline.
import icons { Icon }
import widgets/floating
import widgets/menus
import ./art { Thumbnail }
import ./commands
import ./editor
import ./importing
import ./rules/icon as drawn
import ./rules/library { Starter }
import ./rules/picture
import ./rules/story { max_keyframes }
import ./sketching
import ./studio

// An icon that's ready is shown arriving, and one that needs work is opened for drawing.
pub fn add(icon: drawn.Icon, needs_drawing: Bool) {
  sketching.finish_or_cancel()
  index = commands.change(story => story.add(icon))
  if needs_drawing { editor.show(:draw) }
  editor.open_icon(index)
  if editor.screen == :match { editor.inspect(studio.story.middle_of(max(index - 1, 0))) }
}

fn add_blank() {
  count = studio.story.keyframes.size
  add(drawn.blank(count + 1), true)
}

fn add_copy(original: drawn.Icon) {
  outlines = original.outlines.map(it => it.bare())
  add(drawn.Icon { ..original, name: "{original.name} copy", outlines }, true)
}

pub view AddMenu() {
  last = studio.story.keyframes[studio.story.keyframes.size - 1].icon

  <menus.Menu
    disabled={not studio.story.can_add()}
    title={
      if studio.story.can_add() { none } else { some("There can be up to {max_keyframes} icons.") }
    }
    placement={floating.Placement { side: :top, align: :end }}
    popup_class="add-menu"
  >
    view label() { <Icon name={icons.plus}/>"Add icon" }
    <menus.MenuItem on.click={add_blank()}><Icon name={icons.pencil}/>"Blank"</menus.MenuItem>
    <menus.MenuItem on.click={add_copy(last)}>
      <Icon name={icons.copy_plus}/>"Copy of the last"
    </menus.MenuItem>
    <importing.AddItem/>
    for starter in Starter.all {
      icon = starter.icon()
      <menus.MenuItem on.click={add(icon, false)}>
        <Thumbnail fills={picture.of_icon(icon)}/>{icon.name}
      </menus.MenuItem>
    }
  </menus.Menu>
}
