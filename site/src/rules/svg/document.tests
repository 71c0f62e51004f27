import ./files { svg }

// A square, with some attributes of its own.
fn box(attributes: Str = "") -> Text { "<path d='M2 2h4v4h-4z' {attributes}/>" }

// Each shape's color, with a ? if it's see-through and a * if it's filled by the even-odd rule.
fn fills_in(contents: Str) -> Text {
  fills = document_of(svg(contents)).shapes.map(it => {
    it.color.hex()
      + (if it.is_see_through { "?" } else { "" })
      + (if it.is_even_odd { "*" } else { "" })
  })

  fills.join(" ")
}

test "paint is inherited, and a style attribute outranks the others" {
  (contents, fills) = each(
    (box() + box("fill='currentColor' color='red'"), "#000000 #000000"),
    (
      box("fill='#1aF'") + box("fill='rgb(28, 126, 224)'") + box("fill=' Teal '"),
      "#11aaff #1c7ee0 #008080",
    ),
    (
      "<g fill='red' fill-rule='evenodd'><a>{box()}</a>{box("fill='blue'")}</g>{box()}",
      "#ff0000* #0000ff* #000000",
    ),
    (box("style='FILL : red; font-size:9px; transform:;' fill='blue'"), "#ff0000"),
    (box("style='fill:red !important;fill:blue'"), "#ff0000"),
    ("<g fill='red'>{box("fill='blue' style='fill:inherit'")}</g>", "#ff0000"),
    (
      box("fill='#0008'") + box("fill-opacity='50%'") + box("opacity='2'"),
      "#000000? #000000? #000000",
    ),
    ("<g opacity='.5'>{box("opacity='1'")}</g>", "#000000?"),
    ("<g fill-opacity='.5'>{box("fill-opacity='1'")}</g>", "#000000"),
    ("<g visibility='hidden'>{box()}{box("visibility='visible' fill='red'")}</g>", "#ff0000"),
    ("<g stroke='red' fill='url(#a)'>{box("stroke='none' fill='blue'")}</g>", "#0000ff"),
    (
      box("stroke='red' stroke-width='0'") + box("stroke='red' stroke-opacity='0'"),
      "#000000 #000000",
    ),
  )

  expect fills_in(contents) == fills
}

test "what isn't painted is skipped, whatever it's made of" {
  unpainted = each(
    box("fill='none' mask='url(#m)'"),
    box("fill='transparent'"),
    box("fill-opacity='0'"),
    box("stroke='red' opacity='0'"),
    "<g style='display:none'><text>Hi</text>{box("stroke='red' display='inline'")}</g>",
    "<defs>{box()}<linearGradient id='a'/><mask id='m'>{box()}</mask><style> </style></defs>",
    "<title>Home</title><text/><text fill='none'>Hi</text><!-- {box()} -->",
    "<x:grid xmlns:x='urn:editor' x:style='1'>{box()}</x:grid>",
    "<script>alert(1)</script>",
    "<circle r='0' stroke='red'/>",
  )

  expect fills_in(unpainted + box("fill='red'")) == "#ff0000"
}

test "groups' transforms apply from the inside out" {
  shape = box("transform='translate(1)'")
  shapes =
    document_of(svg("<g transform='translate(0 3)'><g transform='scale(2)'>{shape}</g></g>")).shapes
  expect shapes[0].loops[0][0].start.x == 240.0 and shapes[0].loops[0][0].start.y == 280.0
}

fn clipped(clip: Str, group: Str = "") -> Text {
  "<g clip-path='url(#c)' {group}>{box()}</g><defs><clipPath id='c'>{clip}</clipPath></defs>"
}

test "a clip is skipped if it's a rectangle round the whole viewBox" {
  contents = each(
    clipped("<rect width='24' height='24'/>"),
    clipped("<path fill='#fff' d='M-1-1h30v30H-1z'/>"),
    clipped("<rect width='24' height='24' transform='translate(24) rotate(90)'/>"),
    clipped("<rect width='12' height='12'/>", group: "transform='scale(2)'"),
  )

  expect fills_in(contents) == "#000000"
}

test "any other clip is refused" {
  contents = each(
    clipped("<rect width='24' height='23'/>"),
    clipped("<rect width='24' height='24' rx='2'/>"),
    clipped("<rect width='24' height='24'/>", group: "transform='translate(3)'"),
    clipped("<rect width='24' height='24' display='none'/>"),
    clipped("<rect width='24' height='24' clip-path='url(#d)'/>"),
    clipped("<circle cx='12' cy='12' r='12'/>"),
    clipped(""),
    box("style='clip-path:inset(1px)'"),
    box("clip-path='url(other.svg#c)'")
      + "<clipPath id='c'><rect width='24' height='24'/></clipPath>",
  )

  expect fills_in(contents) fails Refusal.unread(
    "a clip other than a rectangle round the whole viewBox"
  )
}

test "a stroke is refused" {
  contents = each(
    box("stroke='#000'"),
    "<g style='stroke:currentColor' fill='none'><line x2='5'/></g>",
    "<path d='M5 5h0' stroke='red' stroke-linecap='round'/>",
  )

  expect fills_in(contents) fails Refusal.stroke
}

test "anything else that might paint is refused by name" {
  (contents, what) = each(
    ("<text>Hi</text>", "text"),
    ("<text fill='none'><tspan fill='red'>Hi</tspan></text>", "text"),
    ("<image href='a.png'/>", "an image"),
    (box("fill='url(#a)'"), "a gradient or a pattern"),
    (box("fill='var(--ink)'"), "the color var(--ink)"),
    ("<g mask='url(#m)'>{box()}</g>", "a mask"),
    ("<g style='filter:blur(1px)'/>", "a filter"),
    ("<defs><style>path \{ fill: red }</style></defs>", "a style sheet"),
    ("<link xmlns='http://www.w3.org/1999/xhtml' rel='stylesheet' href='a.css'/>", "a style sheet"),
    ("<?xml-stylesheet href='a.css'?>", "a style sheet"),
    ("<defs><set href='#a' attributeName='fill' to='red'/></defs>", "animation"),
    ("<use href='#a'/>", "the element <use>"),
    ("<svg/>", "one svg element inside another"),
    (box("fill='none' marker-end='url(#m)'"), "a marker"),
    (box("style='transform:scale(2)'"), "the style transform"),
    (box("style='mix-blend-mode:screen'"), "the style mix-blend-mode"),
    (box("transform='scale(2)' transform-origin='center'"), "the attribute transform-origin"),
    (box("fill-rule='odd'"), "the value odd"),
    ("<g>".repeat(600) + "</g>".repeat(600), "groups that are nested too deeply"),
  )

  expect fills_in(box() + contents) fails Refusal.unread(what)
}

test "what editors write round a drawing does no harm" {
  prolog = "<?xml version='1.0'?><!DOCTYPE svg PUBLIC '-//W3C//DTD SVG 1.1//EN' 'svg11.dtd'>"
  style = "style='width:1em;background:#FFF;enable-background:new 0 0 24 24' transform='rotate(0)'"
  expect document_of(prolog + svg(box("class='a'"), attributes: style)).shapes.size == 1
  expect document_of(svg(box(), attributes: "style='background:red'")) fails Refusal.unread(
    "the style background"
  )
}
