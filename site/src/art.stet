// The ways in which a picture is drawn all over the page.
import ./rules/dots { pin_radius }
import ./rules/geometry { Point, board_size, on_board }
import ./rules/picture { Fill }

// These go inside an <svg> that's the size of the board.
pub view Fills(fills: [Fill]) {
  for i, fill in fills key i {
    <path
      class="fill"
      d={fill.path}
      fill="rgb({fill.color.red} {fill.color.green} {fill.color.blue})"
    />
  }
}

pub view Thumbnail(fills: [Fill]) {
  <svg class="paper" viewBox="0 0 {board_size} {board_size}" aria-hidden="true">
    <Fills fills={fills}/>
  </svg>
}

// A pin has the same number and color wherever it's shown. `index` is its place in its step.
pub view PinBadge(index: Size, x: F64, y: F64, scale: F64 = 1.0) {
  <g class="pin" transform="translate({x} {y}) scale({scale})">
    <circle
      r={pin_radius}
      fill="hsl({(205 + index * 137) % 360} 75% 32%)"
      stroke="white"
      stroke-width="7"
    />
    <text y="14" text-anchor="middle" font-size="40" font-weight="700" fill="white">
      "{index + 1}"
    </text>
  </g>
}

// Where an event on a board's <svg> happened.
pub fn pointer_position(event: PointerEvent) -> Point {
  scale = F64(board_size) / max(event.width, 1.0)
  on_board(event.x * scale, event.y * scale)
}
