// The Draw screen.
import ./draw_board { DrawBoard }

pub view Drawer() {
  <div class="drawer">
    <p class="hint">
      "Click an outline, then drag its corners. Drag a blue dot to bend an edge, or click it to add a corner."
    </p>
    <div class="easel"><DrawBoard/></div>
  </div>
}
