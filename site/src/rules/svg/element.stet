// Reads a file's XML as a tree of elements. It's only ever data, and is never given to the browser.
import scan { Scanner }
import ./numbers { spaces }
import ./refusal { Refusal }

const svg_namespace = "http://www.w3.org/2000/svg"
const html_namespace = "http://www.w3.org/1999/xhtml"

const after_a_name = ascii_set(" \t\r\n<>/=\"'&!?")
const doctype_marks = ascii_set("\"'[>")

// `attributes` leaves out those that are blank, and `children` those from other namespaces, such as
// an editor's own.
pub data Element {
  name: Text,
  attributes: Map<Text, Text>,
  children: List<Element> = [],
  has_text: Bool = false,
}

pub fn Element.get(self, name: Str) -> Str? { some(try @attributes.get(name)) }

// What each prefix stands for, in each of the open elements that declare it.
type Namespaces = Map<Text, List<Text>>

// The file's `svg` element.
pub fn root_of(text: Str) -> Element {
  var input = scan.new(text), namespaces = Namespaces()
  skip_remarks(edit input)
  if input.eat("<!DOCTYPE") { skip_doctype(edit input) }
  skip_remarks(edit input)
  root = read_element(edit input, edit namespaces) catch TooDeep(_) {
    fail Refusal.unread("groups that are nested too deeply")
  }

  skip_remarks(edit input)
  if root is some(svg) and svg.name == "svg" and input.is_at_end() { return svg }
  fail Refusal.invalid
}

// This is none for an element from another namespace.
fn read_element(edit input: Scanner, edit namespaces: Namespaces) -> Element? {
  max_depth 500

  demand(edit input, "<")
  tag = read_name(edit input)
  attributes = read_attributes(edit input)
  declarations = attributes.keys().filter(it => it.cut(':').0 == "xmlns")
  for name in declarations { namespaces.get_or_insert(name, []).push(attributes[name]) }

  (prefix, local) = tag.cut(':')
  namespace = if local is none {
    copy (namespaces.get("xmlns")?.last() else "")
  } else {
    copy (namespaces.get("xmlns:{prefix}")?.last() else fail Refusal.invalid)
  }

  var element = Element { name: local else tag, attributes }
  element.attributes.retain((_, value) => not value.is_empty())
  if namespace == html_namespace and element.name is "style" | "link" {
    fail Refusal.unread("a style sheet")
  }

  if not input.eat("/>") {
    demand(edit input, ">")
    while not reaches_end_tag(edit input, edit element) {
      if read_element(edit input, edit namespaces) is some(child) { element.children.push(child) }
    }

    demand(edit input, tag)
    input.skip_while(spaces)
    demand(edit input, ">")
  }

  for name in declarations { _ = namespaces[name].pop() }
  if namespace.is_empty() or namespace == svg_namespace { element } else { none }
}

// Goes on to the next tag, and past its "</" if it has that.
fn reaches_end_tag(edit input: Scanner, edit parent: Element) -> Bool {
  loop {
    skip_remarks(edit input)
    if input.eat("<![CDATA[") {
      if not read_to(edit input, "]]>").is_blank() { parent.has_text = true }
    } else if input.peek_byte() is none | some('<') {
      return input.eat("</")
    } else if not unescaped(input.eat_until('<')).is_blank() {
      parent.has_text = true
    }
  }
}

fn read_attributes(edit input: Scanner) -> Map<Text, Text> {
  var attributes = Map<Text, Text>()
  loop {
    gap = input.eat_while(spaces)
    if input.peek_byte() is some('>' | '/') { return attributes }
    name = read_name(edit input)
    input.skip_while(spaces)
    demand(edit input, "=")
    input.skip_while(spaces)
    value = read_quoted(edit input) else fail Refusal.invalid
    if gap.is_empty() or attributes.has(name) or value.has('<') { fail Refusal.invalid }
    attributes[name] = unescaped(value).trim()
  }
}

fn read_name(edit input: Scanner) -> Str {
  name = input.eat_until_one_of(after_a_name)
  if name.is_empty() { fail Refusal.invalid }
  name
}

fn read_quoted(edit input: Scanner) -> Str? {
  for quote in ["\"", "'"] {
    if input.eat(quote) { return read_to(edit input, quote) }
  }

  none
}

// Passes over spaces, comments and processing instructions.
fn skip_remarks(edit input: Scanner) {
  loop {
    input.skip_while(spaces)
    if input.eat("<?xml-stylesheet") { fail Refusal.unread("a style sheet") }
    end = if input.eat("<!--") { "-->" } else if input.eat("<?") { "?>" } else { return }
    _ = read_to(edit input, end)
  }
}

// What's defined between its brackets could change any element.
fn skip_doctype(edit input: Scanner) {
  loop {
    _ = input.eat_until_one_of(doctype_marks)
    if input.eat("[") { fail Refusal.unread("definitions in its DOCTYPE") }
    if read_quoted(edit input) is none { return demand(edit input, ">") }
  }
}

fn read_to(edit input: Scanner, end: Str) -> Str {
  passed = input.eat_until_text(end)
  demand(edit input, end)
  passed
}

fn demand(edit input: Scanner, next: Str) {
  if not input.eat(next) { fail Refusal.invalid }
}

fn unescaped(text: Str) -> Text {
  var input = scan.new(text), plain = copy input.eat_until('&')
  while input.eat("&") {
    plain.push_char(character_named(read_to(edit input, ";")) else fail Refusal.invalid)
    plain.add(input.eat_until('&'))
  }

  plain
}

fn character_named(name: Str) -> Char? {
  if name.strip_prefix("#x") is some(hex) { return Char.of(try hex.bytes.parse_digits(16)) }
  if name.strip_prefix("#") is some(decimal) { return Char.of(try decimal.bytes.parse_digits(10)) }
  match name {
    "amp" => '&'
    "lt" => '<'
    "gt" => '>'
    "quot" => '"'
    "apos" => '\''
    else => none
  }
}
