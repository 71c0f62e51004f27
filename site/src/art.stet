// The ways in which a picture is drawn all over the page.
import ./rules/geometry { board_size }
import ./rules/picture { Fill }

// These go inside an <svg> that's the size of the board.
pub view Fills(fills: [Fill]) {
  for i, fill in fills key i {
    <path
      class="fill"
      d={fill.path}
      fill="rgb({fill.color.red} {fill.color.green} {fill.color.blue})"
    />
  }
}

pub view Thumbnail(fills: [Fill]) {
  <svg class="paper" viewBox="0 0 {board_size} {board_size}" aria-hidden="true">
    <Fills fills={fills}/>
  </svg>
}
