// Goes through a file, and lists the shapes that it fills. Anything that might paint in another way
// is refused, so that no part of an icon goes missing unnoticed.
import ../icon { Color }
import ./contour { Extent, contour_of, extent_of }
import ./curve { Loop }
import ./element { Element, root_of }
import ./paint { Paint, Style, style_of }
import ./refusal { Refusal }
import ./shapes { is_shape, loops_of }
import ./transform { Transform, ViewBox, transform_of, view_box_of }

// Its loops are on the board. It hides what's beneath it of the shapes from `hides_from` on, which
// is none of them if it's see-through itself, and only its own group's if that is.
pub data Shape {
  loops: List<Loop>,
  color: Color,
  is_see_through: Bool,
  is_even_odd: Bool,
  hides_from: Size,
}

// The shapes are from the back to the front, and `view` is where the viewBox is on the board.
pub data Document { shapes: List<Shape>, view: Extent }

// What an element gets from those that it's in. `layer` is the first shape of the innermost one
// that's see-through.
data Context { place: Transform, paint: Paint = Paint {}, layer: Size? = none }

// `clips` has every id in the file, with its loop if it names a clip that is one simple shape.
data Reader { view_box: ViewBox, clips: Map<Text, Loop?> = Map(), shapes: List<Shape> = [] }

pub fn document_of(text: Str) -> Document {
  root = root_of(text)
  var reader = Reader { view_box: view_box_of(root) }
  if transform_of(root) != Transform {} { fail Refusal.unread("a transform on its svg element") }
  reader.survey(root)
  reader.visit(root, Context { place: reader.view_box.to_board() }, is_root: true)
  view = reader.view()
  Document { shapes: reader.shapes, view }
}

fn Reader.view(self) -> Extent {
  ends = [@view_box.corner, @view_box.corner + @view_box.size]
  extent_of(ends.map(it => @view_box.to_board().of_point(it)))
}

// Finds the elements that can affect others from anywhere, even from where nothing is drawn.
fn Reader.survey(edit self, element: Element) {
  if element.name == "style" and element.has_text { fail Refusal.unread("a style sheet") }
  if element.name == "set" or element.name.starts_with("animate") {
    fail Refusal.unread("animation")
  }

  if element.get("id") is some(id) and not @clips.has(id) { @clips[id] = @clip_of(element) }
  for child in element.children { @survey(child) }
}

fn Reader.clip_of(self, element: Element) -> Loop? {
  if element.name != "clipPath" or element.get("clipPathUnits") == "objectBoundingBox" {
    return none
  }

  [shape] = element.children else return none
  if not (is_shape(shape) and is_plain(element) and is_plain(shape)) { return none }
  [only] = loops_of(shape, @view_box.size) else return none
  if only.size > 4 { return none }
  transform_of(element).after(transform_of(shape)).of_loop(only)
}

fn is_plain(clip_part: Element) -> Bool {
  style = style_of(clip_part)
  style.unread is none
    and style.properties.get("display") != "none"
    and Paint {}.with_style(style).is_visible
    and ["clip-path", "transform-origin"].all(it => style.effect(it) is none)
}

// These paint nothing unless something refers to them.
const undrawn: List<Text> = [
  "clipPath", "defs", "desc", "filter", "linearGradient", "marker", "mask", "metadata", "pattern",
  "radialGradient", "script", "style", "symbol", "title", "view",
]

fn Reader.visit(edit self, element: Element, outer: Context, is_root: Bool = false) {
  if undrawn.has(element.name) { return }
  style = style_of(element)
  if not style.is_displayed() { return }
  if style.effect("filter") is not none { fail Refusal.unread("a filter") }
  if style.unread is some(name) { fail Refusal.unread("the style {name.first_chars(40)}") }

  first = @shapes.size
  context = Context {
    place: outer.place.after(transform_of(element)),
    paint: outer.paint.with_style(style),
    layer: if style.opacity() < 1.0 { first } else { outer.layer },
  }

  if is_shape(element) {
    @add(element, context)
  } else if is_root or element.name is "g" | "a" {
    for child in element.children { @visit(child, context) }
  } else {
    refuse_unless_blank(element, context.paint)
  }

  if @shapes.size > first { @check_effects(style, context.place) }
}

fn refuse_unless_blank(element: Element, paint: Paint) {
  match element.name {
    "text" => if not element.children.is_empty()
        or (element.has_text and (paint.fills() or paint.strokes())) {
      fail Refusal.unread("text")
    }
    "image" => if paint.is_visible { fail Refusal.unread("an image") }
    "svg" => fail Refusal.unread("one svg element inside another")
    else => fail Refusal.unread("the element <{element.name.first_chars(40)}>")
  }
}

fn Reader.add(edit self, shape: Element, context: Context) {
  paint = context.paint
  if paint.is_visible and paint.has_markers { fail Refusal.unread("a marker") }
  if not (paint.fills() or paint.strokes()) { return }
  loops = loops_of(shape, @view_box.size)

  // A stroke can make a dot of a path that has no length.
  if paint.strokes() and (not loops.is_empty() or shape.name is "path" | "line" | "polyline") {
    fail Refusal.stroke
  }

  if loops.is_empty() { return }
  if paint.fill is :unread(what) { fail Refusal.unread(what) }
  :color(color, has_alpha) = paint.fill else return
  is_thin = has_alpha or paint.fill_opacity < 1.0
  @shapes.push(Shape {
    loops: loops.map(it => context.place.of_loop(it)),
    color,
    is_see_through: is_thin or context.layer is not none,
    is_even_odd: paint.is_even_odd,
    hides_from: if is_thin { @shapes.size } else { context.layer else 0 },
  })
}

// These would change the shapes that an element has just painted.
fn Reader.check_effects(self, style: Style, place: Transform) {
  if style.effect("mask") is not none { fail Refusal.unread("a mask") }
  for name in ["transform-origin", "systemLanguage", "requiredExtensions"] {
    if style.properties.has(name) { fail Refusal.unread("the attribute {name}") }
  }

  if style.effect("clip-path") is some(clip) and not @is_round_view(clip, place) {
    fail Refusal.unread("a clip other than a rectangle round the whole viewBox")
  }
}

const round_an_id = ascii_set(" '\"")

fn Reader.is_round_view(self, clip: Str, place: Transform) -> Bool {
  address = clip.strip_prefix("url(")?.strip_suffix(")") else return false
  id = address.trim_chars(round_an_id).strip_prefix("#") else return false
  some(some(sides)) = @clips.get(id) else return false
  sides.size == 4
    and sides.all(it => it.form == :straight)
    and contour_of(place.of_loop(sides)).covers(@view())
}
