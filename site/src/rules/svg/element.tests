// Such as "svg[a=1](g, text!)", where the ! is for an element that has text.
fn tree_of(element: Element) -> Text {
  attributes = element.attributes.filter((name, _) => not name.starts_with("xmlns"))
  listed = attributes.map((name, value) => "[{name}={value}]").join("")
  children = element.children.map(tree_of).join(", ")
  own = "{element.name}{if element.has_text { "!" } else { "" }}{listed}"
  if children.is_empty() { own } else { "{own}({children})" }
}

test "elements, attributes and text are read" {
  (text, tree) = each(
    (`<svg a = "1 >" b='"' c=" "><g/> <g ></g ></svg>`, `svg[a=1 >][b="](g, g)`),
    (`<svg a="&lt;&amp;&#65;&#xe9;&quot;"/>`, `svg[a=<&Aé"]`),
    (`<svg><a>é</a><b><![CDATA[<g/>]]></b><c> <!-- <g/> --> <?x y?> </c></svg>`, "svg(a!, b!, c)"),
    (`<svg>a<![CDATA[ ]]>b<g/>c</svg>`, "svg!(g)"),
    (`<?xml version="1.0"?> <!-- a --> <!DOCTYPE svg PUBLIC "[>" 'b'> <svg/> <!-- b -->`, "svg"),

    // A namespace lasts until the end of the element that declares it.
    (`<svg><a xmlns="urn:a"><b/></a><c/></svg>`, "svg(c)"),
    (`<s:svg xmlns:s="http://www.w3.org/2000/svg"><s:a xmlns:s="urn:a"/><s:b/></s:svg>`, "svg(b)"),
  )

  expect tree_of(root_of(text)) == tree
}

test "what isn't XML, or isn't an SVG, is refused" {
  text = each(
    "",
    "hello",
    "<html/>",
    "<svg xmlns='other'/>",
    "<svg/><svg/>",
    "<svg/>x",
    "<svg><g></svg>",
    "<svg><g></gg></svg>",
    "<svg a=1/>",
    "<svg a/>",
    "<svg a='1'b='2'/>",
    "<svg a='1' a='2'/>",
    "<svg a='<'/>",
    "<svg>&nbsp;</svg>",
    "<svg>a & b</svg>",
    "<svg a='&#x110000;'/>",
    "<svg><x:g/></svg>",
    "<svg><!g></svg>",
  )

  expect root_of(text) fails Refusal.invalid
}

test "a file that's cut short anywhere is refused" {
  text = `<?a?><!DOCTYPE svg "b"><svg c="&lt;"><!--d--><![CDATA[e]]><g/>f</svg>`
  expect root_of(text) succeeds
  for size in 0..text.size { expect root_of(text[..size]) fails Refusal.invalid }
}

expect root_of(`<!DOCTYPE svg [<!ATTLIST path stroke CDATA "red">]><svg/>`) fails Refusal.unread(
  "definitions in its DOCTYPE"
)
