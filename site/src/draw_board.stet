// The board on which an icon is drawn.
import ./art { Fills, pointer_position }
import ./dragging
import ./editor
import ./player
import ./rules/geometry { board_size }
import ./rules/gesture { grid, handles }
import ./rules/outline { Outline }
import ./rules/path_data { path_of }
import ./rules/picture
import ./rules/reshape { box_round }
import ./sketching
import ./studio
import ./typing

pub view DrawBoard() {
  <svg
    id="board"
    class="paper"
    viewBox="0 0 {board_size} {board_size}"
    role="application"
    aria-label="Drawing of {editor.icon.name}"
    tabindex="0"
    class.sketching={sketching.tool != :select}
    on.pointerdown={press(event)}
    on.pointermove={move(event)}
    on.pointerup={release(event)}
    on.pointercancel={interrupt()}
    on.pointerleave={sketching.leave()}
    on.keydown={press_key(event)}
  >
    <path class="grid" d={grid_lines(2 * grid)}/>
    <path class="grid major" d={grid_lines(board_size / 2)}/>
    <Neighbor/>
    <g><Fills fills={picture.of_icon(dragging.draft)}/></g>

    // Without an edge, a white outline couldn't be seen against the paper.
    for i, outline in dragging.draft.outlines key i {
      if outline.tone == :white {
        <path class="edge" d={path_of(outline.trace().ring.points)}/>
      }
    }
    if editor.selected is some(index) and dragging.draft.outlines.get(index) is some(outline) {
      <Handles outline={outline}/>
    }
    <Sketch/>
  </svg>
}

fn press(event: PointerEvent) {
  if event.button != 0 { return }
  typing.leave_for("board", event)
  pixels = if event.touch { 22.0 } else { 12.0 }
  reach = pixels * F64(board_size) / max(event.width, 1.0)
  if sketching.tool == :select {
    dragging.begin(event.id, pointer_position(event), reach)
  } else {
    sketching.press(event.id, pointer_position(event), reach)
  }
}

fn move(event: PointerEvent) {
  dragging.move(event.id, pointer_position(event))
  sketching.move(event.id, pointer_position(event))
}

fn release(event: PointerEvent) {
  dragging.finish(event.id)
  sketching.release(event.id)
}

// The pen's corners are kept, since they weren't part of the press.
fn interrupt() {
  dragging.cancel()
  if sketching.tool != :pen { sketching.cancel() }
}

fn press_key(event: KeyEvent) {
  match event.key {
    " " => player.toggle()
    "Enter" => sketching.put_down()
    "ArrowLeft" => editor.nudge(-1, 0)
    "ArrowRight" => editor.nudge(1, 0)
    "ArrowUp" => editor.nudge(0, -1)
    "ArrowDown" => editor.nudge(0, 1)
    else => return
  }

  event.prevent_default()
}

fn grid_lines(gap: Int) -> Text {
  var lines = ""
  for at in gap..board_size by gap { lines.add("M{at} 0V{board_size}M0 {at}H{board_size}") }
  lines
}

// The icon before this one shows through faintly, to draw against.
view Neighbor() {
  before = studio.story.keyframes.get(editor.index - 1) else return

  <path class="neighbor" d={picture.of_icon(before.icon).map(fill => fill.path).join("")}/>
}

view Handles(outline: Outline) {
  box = box_round(outline)

  <path class="bounds" d="M{box.left} {box.top}H{box.right}V{box.bottom}H{box.left}Z"/>
  <path class="selection" d={path_of(outline.trace().ring.points)}/>
  for (grip, at) in handles(outline) key grip {
    match grip {
      :corner(index) => <circle
        class="corner"
        class.chosen={editor.corner == index}
        cx={at.x}
        cy={at.y}
        r="11"
      />
      :edge(_) => <circle class="bend" cx={at.x} cy={at.y} r="7"/>
      else => <path class="size" d="M{at.x + 11} {at.y - 15}v26h-26z"/>
    }
  }
}

view Sketch() {
  if sketching.trail.size > 1 { <path class="sketch" d={path_of(sketching.trail)}/> }
  if sketching.tool == :pen {
    if sketching.cursor is some(next) { <circle class="bend" cx={next.x} cy={next.y} r="7"/> }
    for i, corner in sketching.points key i {
      <circle
        class="corner"
        class.chosen={i == 0 and sketching.can_close}
        cx={corner.x}
        cy={corner.y}
        r="11"
      />
    }
  }
}
