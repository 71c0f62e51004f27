// Bringing in an icon from an SVG file.
import icons { Icon }
import uploads
import widgets/menus
import widgets/toasts
import ./commands
import ./editor
import ./keyframes
import ./rules/redrawing { redrawn }
import ./rules/svg/drawing { Drawing, drawing_of }
import ./rules/svg/refusal { Refusal, largest_file }
import ./sketching
import ./studio

const svg_files = ".svg,image/svg+xml"

// These notices are longer than most, and say what to do.
const time_to_read = 15s

action add_file(file: File) {
  queue if running

  menus.close_menu()
  drawing = await read_drawing(file) catch refusal { return refuse(file, refusal) }

  // Another tab may have added an icon while the file was being chosen.
  if not studio.story.can_add() { return refuse(file, :too_many_icons) }
  keyframes.add(drawing.icon, false)
  report_hidden(file, drawing)
}

action replace_from_file(file: File) {
  queue if running

  (index, icon) = (editor.index, editor.icon)
  drawing = await read_drawing(file) catch refusal { return refuse(file, refusal) }
  if studio.story.keyframes.get(index)?.icon != icon { return refuse(file, :icon_changed) }
  sketching.finish_or_cancel()
  commands.change(story => {
    story.keyframes[index].icon = redrawn(story.keyframes[index].icon, drawing.icon)
  })

  editor.select(none)
  report_hidden(file, drawing)
}

fn read_drawing(file: File) -> Drawing {
  if Files.size(file) > largest_file { fail Refusal.too_large }
  bytes = await Files.read_bytes(file) else fail Refusal.unreadable
  drawing_of(Files.name(file), bytes)
}

fn refuse(file: File, refusal: Refusal) {
  notice = "{Files.name(file)} wasn't imported. {refusal.reason()}"
  toasts.show(notice, kind: :error, duration: time_to_read)
}

fn report_hidden(file: File, drawing: Drawing) {
  if drawing.hidden > 0 {
    outlines = drawing.hidden.with_noun("outline is", "outlines are")
    warn(file, "{outlines} hidden behind another tone")
  }

  if drawing.loses_color() { warn(file, "part of it is hidden behind white") }
}

fn warn(file: File, loss: Str) {
  notice = "{Files.name(file)} was imported, but {loss}."
  toasts.show(notice, kind: :warning, duration: time_to_read)
}

// The menu stays open while the file is chosen, since the field that gets it is in there.
pub view AddItem() {
  <uploads.FileButton
    role="menuitem"
    tabindex="-1"
    accept={svg_files}
    multiple={false}
    on.files={for file in value { add_file(file) }}
  >
    <Icon name={icons.file_up}/>"From an SVG…"
  </uploads.FileButton>
}

pub view ReplaceButton() {
  <uploads.FileButton
    class="small"
    accept={svg_files}
    multiple={false}
    on.files={for file in value { replace_from_file(file) }}
  >
    <Icon name={icons.file_up}/>"Replace from an SVG…"
  </uploads.FileButton>
}
