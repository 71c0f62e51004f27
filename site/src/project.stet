// The Project menu, for starting afresh and for keeping work in a file.
import icons { Icon }
import json
import uploads
import widgets/dialog
import widgets/menus
import widgets/toasts
import ./commands
import ./editor
import ./rules/story { Story }
import ./sketching
import ./studio

// The largest story that can be drawn is well under this many bytes.
const largest_file = 1_000_000

// A story to start over with, what the question calls it, and the screen that it opens on.
data Start { story: Story, name: Text, screen: editor.Screen }

var awaiting_answer: Start? = none

// Undo doesn't outlast a reload, so work of someone's own is only replaced if they agree. The pen
// isn't put down until then, since Cancel has to leave the save and the history alone.
fn start_over(story: Story, name: Str, screen: editor.Screen) {
  menus.close_popover()
  start = Start { story, name, screen }
  is_untouched = studio.story == Story.sample() or studio.story == Story.blank()
  if is_untouched and not sketching.has_outline { begin(start) } else { @awaiting_answer = start }
}

fn begin(start: Start) {
  @awaiting_answer = none
  sketching.finish_or_cancel()
  commands.change(story => story = start.story)
  editor.select(none)
  editor.open_icon(0)
  editor.show(start.screen)
  toasts.show("Undo brings back what you had before.")
}

action open_file(file: File) {
  queue if running

  text = if Files.size(file) <= largest_file { await Files.read_text(file) else "" } else { "" }
  if json.try_decode<Story>(text) is some(story) {
    start_over(story, Files.name(file), :match)
  } else {
    toasts.show("{Files.name(file)} isn't a project that was saved from this page.", kind: :error)
  }
}

fn save_file() {
  menus.close_popover()
  Files.download(
    Files.from_bytes("order-status-project.json", "application/json", json.encode(studio.story))
  )
}

// The pen is put down first, so that the copy has its outline.
fn save_and_begin(start: Start) {
  sketching.put_down()
  save_file()
  begin(start)
}

pub view ProjectMenu() {
  <menus.Popover
    class="ghost"
    aria-label="Project"
    popup_label="Project"
    popup_class="project-menu"
  >
    view label() {
      <Icon name={icons.folder}/><span class="wide-only">"Project"</span>
    }
    <button class="ghost" on.click={start_over(Story.blank(), "a blank story", :draw)}>
      <Icon name={icons.file_plus}/>"Start from blank"
    </button>
    <button class="ghost" on.click={start_over(Story.sample(), "the sample", :match)}>
      <Icon name={icons.soup}/>"Start from the sample"
    </button>
    <uploads.FileButton
      class="ghost"
      accept=".json"
      multiple={false}
      on.files={for file in value { open_file(file) }}
    >
      <Icon name={icons.folder_open}/>"Open a project…"
    </uploads.FileButton>
    <button class="ghost" on.click={save_file()}>
      <Icon name={icons.save}/>"Save the project"
    </button>
  </menus.Popover>
  if @awaiting_answer is some(start) { <Question start={start}/> }
}

view Question(start: Start) {
  <dialog.AlertDialog
    class="question"
    aria-labelledby="question-title"
    aria-describedby="question-detail"
    on.close={@awaiting_answer = none}
  >
    <h2 id="question-title">"Replace your work?"</h2>
    <p id="question-detail">
      "This browser keeps one story, and {start.name} would take the place of yours. "
      "Undo can bring yours back, but not after a reload."
    </p>
    <footer>
      <button autofocus on.click={@awaiting_answer = none}>"Cancel"</button>
      <button on.click={begin(start)}>"Replace"</button>
      <button class="primary" on.click={save_and_begin(start)}>"Save a copy first"</button>
    </footer>
  </dialog.AlertDialog>
}
