// The panel beside the drawing board, for the open icon and its selected outline.
import icons { Icon }
import ./art { Thumbnail }
import ./commands
import ./editor
import ./importing
import ./rules/icon { Color, Swatch }
import ./rules/outline { Outline, Tone }
import ./rules/path_data { path_of }
import ./rules/picture { Fill }
import ./rules/reshape
import ./sketching
import ./studio
import ./typing

pub view Properties() {
  <div class="properties">
    <IconFields/>
    <OutlineList/>
    if editor.outline is some(outline) { <OutlineFields outline={outline}/> }
    <importing.ReplaceButton/>
    if studio.story.can_remove() {
      <button class="ghost small danger remove" on.click={commands.remove_open_icon()}>
        <Icon name={icons.trash_2}/>"Remove this icon"
      </button>
    }
  </div>
}

view IconFields() {
  name = typing.keyframe_at(editor.index)?.icon.name else return

  <section>
    <typing.Field label="Name" index={editor.index}>
      <input maxlength="40" value={name} on.change={rename(value)}/>
    </typing.Field>
    <div class="swatches" role="group" aria-label="Color">
      for swatch in Swatch.all {
        color = swatch.color
        <button
          class="plain"
          aria-label={swatch.label}
          aria-pressed={editor.icon.color == color}
          style.background-color="{color.for_style()}"
          on.click={editor.recolor(color)}
        ></button>
      }
      <input
        type="color"
        aria-label="Another color"
        data-tip="Another color"
        value={editor.icon.color.hex()}
        on.change={editor.recolor(Color.from_hex(value) else return)}
      />
    </div>
  </section>
}

// An icon needs a name for the page to call it by, so a blank one is ignored.
fn rename(name: Str) {
  if not name.is_blank() { typing.submit(editor.index, :name(name.trim())) }
}

// This reaches an outline that's hidden behind another, and works from the keyboard.
view OutlineList() {
  if editor.icon.outlines.is_empty() { return }
  <section>
    <h2>"Outlines"</h2>
    <div class="outlines">
      for index, trace in editor.icon.traces() key index {
        <button
          class="plain"
          aria-label="Outline {index + 1}"
          aria-pressed={editor.selected == index}
          on.click={choose(index)}
        >
          <Thumbnail fills={[Fill { path: path_of(trace.ring.points), color: editor.icon.color }]}/>
        </button>
      }
    </div>
  </section>
}

// The board takes the focus, so that the arrow keys move the outline.
fn choose(index: Size) {
  sketching.choose_tool(:select)
  editor.select(index)
  Window.focus("board")
}

view OutlineFields(outline: Outline) {
  <section>
    <div class="segmented" role="group" aria-label="Tone">
      for tone in Tone.all {
        <button
          aria-pressed={outline.tone == tone}
          on.click={editor.replace_outline(Outline { ..outline, tone })}
        >
          {tone.label}
        </button>
      }
    </div>
    <small class="muted">
      "Each tone is painted over those before it. An outline melts into one of its own tone."
    </small>
    <div class="commands">
      <button class="small" on.click={editor.replace_outline(reshape.mirror(outline))}>
        <Icon name={icons.arrow_left_right}/>"Mirror"
      </button>
      <button class="small" on.click={editor.duplicate_outline()}>
        <Icon name={icons.copy_plus}/>"Duplicate"
      </button>
      <button class="small" disabled={editor.corner is none} on.click={editor.delete_corner()}>
        "Delete corner"
      </button>
      <button class="small" on.click={editor.delete_outline()}>"Delete outline"</button>
    </div>
  </section>
}
