import ./element { root_of }
import ./transform { transform_of, view_box_of }

// Where each curve of a file's one shape starts on the board, and whether it's bent.
fn on_board(contents: Str, size: Str = `viewBox="0 0 24 24"`) -> Text {
  root = root_of("<svg {size}>{contents}</svg>")
  (view, shape) = (view_box_of(root), root.children[0])
  place = view.to_board().after(transform_of(shape))
  loops_of(shape, view.size)
    .flat_map(it => place.of_loop(it))
    .map(
      it => "{whole(it.start.x)},{whole(it.start.y)}{if it.form == :straight { "" } else { "~" }}"
    )
    .join(" ")
}

fn whole(number: F64) -> Int { number.round().to_int_clamped() }

test "each kind of shape is read" {
  (shape, expected) = each(
    (`<rect x="1" y="2px" width="3" height="50%"/>`, "40,80 160,80 160,560 40,560"),
    (
      `<rect width="10" height="6" rx="2" ry="1"/>`,
      "80,0 320,0~ 400,40 400,200~ 320,240 80,240~ 0,200 0,40~",
    ),
    (`<rect width="10" height="4" ry="3"/>`, "120,0 280,0~ 400,80~ 280,160 120,160~ 0,80~"),
    (`<rect width="2" height="1" rx="1" ry="0"/>`, "0,0 80,0 80,40 0,40"),
    (`<rect width="2"/>`, ""),
    (`<circle cx="12" cy="10" r="25%"/>`, "480,160~ 720,400~ 480,640~ 240,400~"),
    (`<ellipse cx="12" cy="10" rx="2" ry="1"/>`, "480,360~ 560,400~ 480,440~ 400,400~"),
    (`<ellipse cx="12" cy="10" rx="auto" ry="1"/>`, "480,360~ 520,400~ 480,440~ 440,400~"),
    (`<polygon points="1,1 3,1 3 2"/>`, "40,40 120,40 120,80"),
    (`<polyline points="1,1 3,1 3 2"/>`, "40,40 120,40 120,80"),
    (`<line x1="1" x2="2" y2="3"/>`, "40,0 80,120"),
  )

  expect on_board(shape) == expected
}

fn moved_by(transform: Str) -> Text {
  on_board("<path d='M1 2H3' transform='{transform}'/>", size: `viewBox="0 0 960 960"`)
}

test moved_by {
  "translate(10)"                  => "11,2 13,2"
  "translate(10,20) scale(2)"      => "12,24 16,24"
  "scale(2 3) , translate (10 20)" => "22,66 26,66"
  "rotate(90)"                     => "-2,1 -2,3"
  "rotate(-90 10 10)"              => "2,19 2,17"
  "skewX(45)"                      => "3,2 5,2"
  "skewY(45)"                      => "1,3 3,5"
  "matrix(1 2 3 4 5 6)"            => "12,16 14,20"
}

fn sized_by(size: Str) -> Text { on_board(`<path d="M0 0L48 24"/>`, size: size) }

test sized_by {
  `viewBox="0 -48 96 48" width="5" height="9"` => "0,720 480,960"
  `viewBox="-24,0,48,96"`                      => "480,0 960,240"
  `width="96px" height="48"`                   => "0,240 480,480"
  `width="1in" height="25.4mm"`                => "0,0 480,240"
}

test "a file needs a size" {
  size = each("", `width="9"`, `width="100%" height="100%"`, `viewBox="0 0 0 9"`, `viewBox="0 0 9"`)
  expect sized_by(size) fails Refusal.no_size
}

test "a shape or a transform with a mistake in it is refused" {
  shape = each(
    `<rect width="-1" height="1"/>`,
    `<polygon points="1 1 2 2 3"/>`,
    `<path transform="rotate(1 2)"/>`,
    `<path transform="scale(2"/>`,
    `<path transform="spin(2)"/>`,
    `<path>`,
  )

  expect on_board(shape) fails Refusal.invalid
}

expect on_board(`<circle r="1em"/>`) fails Refusal.unread("the length 1em")
