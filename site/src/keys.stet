// Keyboard shortcuts, and the help that lists them.
import widgets/dialog
import widgets/shortcuts
import ./commands
import ./dragging
import ./editor
import ./pinning
import ./player
import ./sketching { Tool }
import ./timeline

type Action =
  | play
  | step(Int)
  | show(editor.Screen)
  | undo
  | redo
  | cancel
  | help
  | tool(Tool)
  | new_square
  | corner(Int)
  | add_corner
  | bulge(Int)
  | grow(Int)
  | delete

pub var is_help_open = false
var listener = shortcuts.Listener()

fn command(id: Action, label: Str, keys: shortcuts.Keys) -> shortcuts.Command<Action> {
  shortcuts.Command { id, label, keys }
}

live everywhere: List<shortcuts.Command<Action>> = [
  command(:play, "Play or pause", "k"),
  command(:step(-1), "Previous frame", ","),
  command(:step(1), "Next frame", "."),
  command(:show(:draw), "Go to Draw", "d"),
  command(:show(:match), "Go to Match", "m"),
  command(:undo, "Undo", "mod+z"),
  command(:redo, "Redo", "mod+shift+z"),
  command(:cancel, "Cancel, or deselect", "escape"),
  command(:help, "Help", "?"),
]

live while_drawing: List<shortcuts.Command<Action>> = [
  command(:tool(:select), "Select", "v"),
  command(:tool(:pen), "Pen", "p"),
  command(:tool(:freehand), "Freehand", "f"),
  command(:tool(:box), "Box", "b"),
  command(:tool(:circle), "Circle", "c"),
  command(:new_square, "New square", "n"),
  command(:grow(1), "Larger", "l"),
  command(:grow(-1), "Smaller", "s"),
  command(:corner(-1), "Previous corner", "["),
  command(:corner(1), "Next corner", "]"),
  command(:add_corner, "Add a corner after it", "a"),
  command(:bulge(1), "Bend its edge out", "o"),
  command(:bulge(-1), "Bend its edge in", "i"),
  command(:delete, "Delete what's selected", "backspace"),
]

live available: List<shortcuts.Command<Action>> = {
  var all = @everywhere
  if editor.screen == :draw {
    all.extend(@while_drawing + [command(:delete, "Delete", "delete")])
  }

  all
}

pub fn press(event: KeyEvent) {
  // Space plays and Enter closes the pen's outline, unless they're on their way to a button.
  if event.key == " " and event.target_is_self {
    event.prevent_default()
    return player.toggle()
  }

  if event.key == "Enter" and event.target_is_self { return sketching.put_down() }

  chosen = @listener.press(event, @available) else return
  match chosen {
    :play => player.toggle()
    :step(frames) => player.seek(player.frame + frames)
    :show(screen) => editor.show(screen)
    :undo => commands.undo()
    :redo => commands.redo()
    :cancel => back_out()
    :help => open_help()
    :tool(tool) => sketching.choose_tool(tool)
    :new_square => sketching.add_square()
    :corner(by) => editor.step_corner(by)
    :add_corner => editor.add_corner(editor.corner else return)
    :bulge(direction) => editor.bulge(direction)
    :grow(direction) => editor.grow(direction)
    :delete => delete_selection()
  }
}

fn back_out() {
  pinning.cancel()
  dragging.cancel()
  timeline.cancel_drag()
  if sketching.points.is_empty() { sketching.choose_tool(:select) } else { sketching.cancel() }
  editor.select(none)
}

fn delete_selection() {
  if not sketching.points.is_empty() { return sketching.take_back_corner() }
  if editor.corner is none { editor.delete_outline() } else { editor.delete_corner() }
}

pub fn open_help() { @is_help_open = true }

pub view Help() {
  <dialog.Dialog class="help" aria-label="Help" on.close={@is_help_open = false}>
    <h2>"Melt one icon into the next"</h2>
    <ol>
      <li>
        <strong>"Draw"</strong>
        " each icon as a few closed outlines, or add a ready-made one or an SVG."
      </li>
      <li><strong>"Space"</strong>" the icons by dragging them along the timeline."</li>
      <li>
        <strong>"Pin"</strong>
        " corners that belong together, or keep two outlines apart. The page matches all the rest."
      </li>
      <li>
        <strong>"Inspect"</strong>" any frames that turn red, where an outline crosses itself."
      </li>
      <li><strong>"Export"</strong>" an animated SVG, or the matched paths for your app."</li>
    </ol>
    <div class="sheets">
      <section><h3>"Anywhere"</h3><shortcuts.Sheet commands={@everywhere}/></section>
      <section>
        <h3>"While drawing"</h3>
        <shortcuts.Sheet commands={@while_drawing}/>
        <small class="muted">"The arrow keys move what's selected."</small>
      </section>
    </div>
    <footer><button on.click={@is_help_open = false}>"Close"</button></footer>
  </dialog.Dialog>
}
