// The Draw screen.
import icons { Icon }
import ./draw_board { DrawBoard }
import ./editor
import ./properties { Properties }
import ./rules/icon { max_outlines }
import ./sketching { Tool }

pub view Drawer() {
  <div class="drawer">
    <div class="hint">
      <p role="status">{advice()}</p>
      if sketching.tool == :pen and not sketching.points.is_empty() {
        <button class="small" disabled={not sketching.can_close} on.click={sketching.finish()}>
          "Close outline"
        </button>
        <button class="small" on.click={sketching.cancel()}>"Cancel"</button>
      }
    </div>
    <Tools/>
    <div class="easel">
      <DrawBoard/>
      if editor.icon.outlines.is_empty() and sketching.points.is_empty() {
        <p class="blank">"This icon is empty. Choose a tool, and draw its first outline."</p>
      }
    </div>
    <Properties/>
  </div>
}

fn advice() -> Text {
  is_full = editor.icon.outlines.size == max_outlines
  if is_full and sketching.tool != :select {
    return "This icon is full. Delete an outline to make room for another."
  }

  sketching.tool.advice
}

view Tools() {
  <div class="tools" role="group" aria-label="Tools">
    for tool in Tool.all {
      <button
        class="plain"
        aria-pressed={sketching.tool == tool}
        on.click={sketching.choose_tool(tool)}
      >
        match tool {
          :select => <Icon name={icons.mouse_pointer_2}/>
          :pen => <Icon name={icons.pen_tool}/>
          :freehand => <Icon name={icons.pencil}/>
          :box => <Icon name={icons.square}/>
          :circle => <Icon name={icons.circle}/>
        }
        {tool.label}
      </button>
    }
    <button
      class="plain snap"
      aria-pressed={editor.is_snapping}
      on.click={editor.toggle_snapping()}
    >
      <Icon name={icons.magnet}/>
      "Snap"
    </button>
  </div>
}
