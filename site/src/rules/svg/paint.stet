// How an element is painted, by its attributes, its style attribute and what it inherits.
import colors
import ../icon { Color }
import ./element { Element }
import ./numbers { finite_number }
import ./refusal { Refusal }
import ./transform { in_pixels }

// An ink that isn't read is only a reason to refuse the file if something is painted with it.
pub type Ink = nothing | color(Color, is_see_through: Bool) | unread(what: Text)

const black = Ink.color(Color { red: 0, green: 0, blue: 0 }, false)

// The properties that an element hands down to its children.
pub data Paint {
  fill: Ink = black,
  fill_opacity: F64 = 1.0,
  is_even_odd: Bool = false,
  stroke: Ink = :nothing,
  stroke_opacity: F64 = 1.0,
  has_stroke_width: Bool = true,
  is_visible: Bool = true,
  has_markers: Bool = false,
}

pub fn Paint.fills(self) -> Bool { @is_visible and @fill != :nothing and @fill_opacity > 0.0 }

pub fn Paint.strokes(self) -> Bool {
  @is_visible and @stroke != :nothing and @stroke_opacity > 0.0 and @has_stroke_width
}

// An element's own properties. `unread` names one in its style that might change what's painted.
pub data Style { properties: Map<Text, Text>, unread: Text? = none }

pub fn style_of(element: Element) -> Style {
  var style = Style { properties: element.attributes }
  declarations = (element.get("style") else "").split(';').list()
  for declaration in declarations.sorted_by(it => it.contains("!important")) {
    (before, some(after)) = declaration.cut(':') else continue
    (name, value) = (before.trim().lower_ascii(), after.cut('!').0.trim())
    if value.is_empty() { continue }
    style.properties[name] = value
    if not (is_read(name) or is_idle(name, value, element)) { style.unread = name }
  }

  style
}

fn is_read(name: Str) -> Bool {
  name is "fill" | "fill-opacity" | "fill-rule" | "opacity" | "display" | "visibility"
    or name is "clip-path" | "mask" | "filter"
    or ["stroke", "marker"].any(it => name.starts_with(it))
}

// Editors write many properties that do nothing to a filled shape. These are how their names begin.
const idle_properties: List<Text> = [
  "-inkscape", "alignment-baseline", "baseline-shift", "block-progression", "clip-rule", "color",
  "cursor", "direction", "dominant-baseline", "enable-background", "flex", "flood-", "font",
  "image-rendering", "inline-size", "isolation", "letter-spacing", "line-height", "overflow",
  "paint-order", "pointer-events", "shape-", "solid-", "stop-", "text-", "vector-effect",
  "vertical-align", "white-space", "word-spacing", "writing-mode",
]

fn is_idle(name: Str, value: Str, element: Element) -> Bool {
  match name {
    "mix-blend-mode" => value == "normal"
    "width" | "height" => element.name == "svg" and element.get("viewBox") is not none
    "background" | "background-color" =>
      ink_of(value.lower_ascii()) is :nothing | :color(Color { red: 255, green: 255, blue: 255 }, _)
    else => idle_properties.any(it => name.starts_with(it))
  }
}

// This is none if it isn't set, or is set to "none".
pub fn Style.effect(self, name: Str) -> Str? {
  value = try @properties.get(name)
  if value.equals_no_case_ascii("none") { none } else { value }
}

pub fn Style.is_displayed(self) -> Bool {
  @properties.get("display")?.lower_ascii() != "none" and @opacity() > 0.0
}

pub fn Style.opacity(self) -> F64 { opacity_of(@properties.get("opacity") else "1") }

pub fn Paint.with_style(take self, style: Style) -> Paint {
  for name, written in style.properties {
    if name is "d" | "points" { continue }
    value = written.lower_ascii()
    if value is "inherit" | "unset" { continue }
    match name {
      "fill" => @fill = ink_of(value)
      "fill-opacity" => @fill_opacity = opacity_of(value)
      "fill-rule" => @is_even_odd = is_first(value, "evenodd", ["nonzero"])
      "stroke" => @stroke = ink_of(value)
      "stroke-opacity" => @stroke_opacity = opacity_of(value)
      "stroke-width" => @has_stroke_width = in_pixels(value) != 0.0
      "visibility" => @is_visible = is_first(value, "visible", ["hidden", "collapse"])
      "marker" | "marker-start" | "marker-mid" | "marker-end" => if value != "none" {
        @has_markers = true
      }
      else => {}
    }
  }

  self
}

fn is_first(value: Str, first: Str, others: [Str]) -> Bool {
  if value != first and not others.has(value) { fail unread_value(value) }
  value == first
}

fn ink_of(value: Str) -> Ink {
  if value == "none" { return :nothing }
  if value == "currentcolor" { return black }
  if value.starts_with("url(") { return :unread("a gradient or a pattern") }
  color = colors.parse(value) else return :unread("the color {value.first_chars(40)}")
  if color.alpha() == 0 { return :nothing }
  :color(Color { red: color.red(), green: color.green(), blue: color.blue() }, color.alpha() < 255)
}

fn opacity_of(value: Str) -> F64 {
  number = finite_number(value.trim_suffix("%")) else fail unread_value(value)
  if value.ends_with("%") { number / 100.0 } else { number }
}

fn unread_value(value: Str) -> Refusal { :unread("the value {value.first_chars(40)}") }
