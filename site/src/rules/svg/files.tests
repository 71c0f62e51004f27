// Files that both the rules' tests and the page's import.

pub fn svg(contents: Str, attributes: Str = "") -> Text {
  "<svg xmlns='http://www.w3.org/2000/svg' viewBox='0 0 24 24' {attributes}>{contents}</svg>"
}

pub const home = `<path fill="#0e9e7a" d="M10 20v-6h4v6h5v-8h3L12 3 2 12h3v8z"/>`

// Three circles, one inside another.
pub fn target(rule: Str = "fill-rule='evenodd'", more: Str = "") -> Text {
  circles = "M2 12a10 10 0 1 0 20 0a10 10 0 1 0-20 0zM5 12a7 7 0 1 0 14 0a7 7 0 1 0-14 0z"
    + "M9 12a3 3 0 1 0 6 0a3 3 0 1 0-6 0z"
  "<path fill='currentColor' {rule} d='{circles}{more}'/>"
}

pub fn squares(count: Size) -> Text {
  List
    .filled_by(count, i => "<rect x='{i % 4 * 6}' y='{i / 4 * 6}' width='4' height='4'/>")
    .join("")
}

pub fn sawtooth(corners: Size) -> Text {
  teeth = List.filled_by(corners - 2, i => "{2.0 + F64(i) / 3.0},{4 + i % 2 * 3}")
  "<polygon points='{teeth.join(" ")} 22,20 2,20'/>"
}

// A frame whose hole is 480 units across on the board.
pub const frame = `<path fill-rule="evenodd" d="M2 2h20v20H2zM6 6h12v12H6z"/>`

pub fn bar(x: Int, width: Int) -> Text { "<rect x='{x}' y='11' width='{width}' height='2'/>" }
