// The Project menu, for starting afresh and for keeping work in a file.
import icons { Icon }
import json
import uploads
import widgets/menus
import widgets/toasts
import ./editor
import ./rules/icon { blank }
import ./rules/story { Story }
import ./sketching
import ./studio

// The largest story that can be drawn is well under this many bytes.
const largest_file = 1_000_000

// This is one more change, so there's no need to ask first.
fn start_over(next: Story, screen: editor.Screen) {
  menus.close_popover()
  sketching.put_down()
  studio.change(story => story = next)
  editor.select(none)
  editor.open_icon(0)
  editor.show(screen)
  toasts.show("Undo brings back what you had before.")
}

action open_file(file: File) {
  queue if running

  text = if Files.size(file) <= largest_file { await Files.read_text(file) else "" } else { "" }
  if json.try_decode<Story>(text) is some(story) {
    start_over(story, :morph)
  } else {
    toasts.show("{Files.name(file)} isn't a project that was saved from this page.", kind: :error)
  }
}

fn save_file() {
  menus.close_popover()
  Files.download(
    Files.from_bytes("order-status-project.json", "application/json", json.encode(studio.story))
  )
}

pub view ProjectMenu() {
  <menus.Popover
    class="ghost"
    aria-label="Project"
    popup_label="Project"
    popup_class="project-menu"
  >
    view label() {
      <Icon name={icons.folder}/><span class="wide-only">"Project"</span>
    }
    <button class="ghost" on.click={start_over(Story.of([blank(1), blank(2)]), :draw)}>
      <Icon name={icons.file_plus}/>"Start from blank"
    </button>
    <button class="ghost" on.click={start_over(Story.sample(), :morph)}>
      <Icon name={icons.soup}/>"Start from the sample"
    </button>
    <uploads.FileButton
      class="ghost"
      accept=".json"
      multiple={false}
      on.files={for file in value { open_file(file) }}
    >
      <Icon name={icons.folder_open}/>"Open a project…"
    </uploads.FileButton>
    <button class="ghost" on.click={save_file()}>
      <Icon name={icons.save}/>"Save the project"
    </button>
  </menus.Popover>
}
