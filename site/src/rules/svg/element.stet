// A file as a tree of elements. It's only ever data, and is never handed to the browser.
import xml
import ./refusal { Refusal }

const svg_namespace = "http://www.w3.org/2000/svg"
const html_namespace = "http://www.w3.org/1999/xhtml"

// `attributes` leaves out those that are blank or in a namespace, such as an editor's own.
pub data Element {
  name: Text,
  attributes: List<(Text, Text)>,
  children: List<Element> = [],
  has_text: Bool = false,
}

pub fn Element.get(self, name: Str) -> Str? { (try @attributes.first_where(it => it.0 == name)).1 }

// The file's `svg` element.
pub fn root_of(text: Str) -> Element {
  // The XML reader passes over these, but they can change what's painted.
  if text.contains("<?xml-stylesheet") { fail Refusal.unread("a style sheet") }
  if text.contains("<!ATTLIST") or text.contains("<!ENTITY") {
    fail Refusal.unread("definitions in its DOCTYPE")
  }

  events = xml.read_all(text, xml.Limits { skip_doctype: true }) catch problem {
    if problem.kind == :too_deep { fail Refusal.unread("groups that are nested too deeply") }
    fail Refusal.invalid
  }

  var open = List<Element>()
  for event in events {
    match event {
      :open(tag) => open.push(element_of(tag))
      :text(words) => if not words.is_blank() { open[open.size - 1].has_text = true }
      :close => {
        done = open.pop() else panic("the reader matches the tags")
        if open.is_empty() {
          return if done.name == "svg" { done } else { fail Refusal.invalid }
        }

        if done.name != foreign { open[open.size - 1].children.push(done) }
      }
    }
  }

  fail Refusal.invalid
}

// An element from another namespace gets this name, and is left out with all that's in it.
const foreign = ""

fn element_of(tag: xml.StartTag) -> Element {
  if tag.uri == html_namespace and tag.name is "style" | "link" {
    fail Refusal.unread("a style sheet")
  }

  own = tag.attributes.filter(it => it.uri.is_empty() and not it.value.is_blank())
  Element {
    name: if tag.uri.is_empty() or tag.uri == svg_namespace { tag.name } else { foreign },
    attributes: own.map(it => (copy it.name, copy it.value.trim())),
  }
}
