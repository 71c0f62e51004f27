// An icon is a few outlines in one color.
import codec
import colors
import json { Json }
import ./outline { Outline, Tone, Trace }

pub const max_outlines = 12

pub data Color is Json { red: u8, green: u8, blue: u8 }

pub data Icon is Json { name: Text, color: Color, outlines: List<Outline> = [] }
  where outlines.size <= max_outlines

pub const white = Color { red: 255, green: 255, blue: 255 }

pub table Swatch | label: Str  | color: Color {
  tangerine      | "Tangerine" | Color { red: 240, green: 106, blue: 42 }
  raspberry      | "Raspberry" | Color { red: 222, green: 52, blue: 104 }
  violet         | "Violet"    | Color { red: 112, green: 76, blue: 226 }
  sky            | "Sky"       | Color { red: 28, green: 126, blue: 224 }
  mint           | "Mint"      | Color { red: 14, green: 158, blue: 122 }
  honey          | "Honey"     | Color { red: 228, green: 160, blue: 8 }
  ink            | "Ink"       | Color { red: 44, green: 48, blue: 66 }
}

// The empty icon that's this far along the timeline, counting from 1.
pub fn blank(number: Size) -> Icon {
  Icon { name: "Icon {number}", color: Swatch.all[(number - 1).floor_mod(Swatch.all.size)].color }
}

pub fn Icon.traces(self) -> List<Trace> { @outlines.map(outline => outline.trace()) }

// The color that's `part` out of `whole` of the way to another.
pub fn Color.toward(self, other: Color, part: Int, whole: Int) -> Color {
  Color {
    red: mix(@red, other.red, part, whole),
    green: mix(@green, other.green, part, whole),
    blue: mix(@blue, other.blue, part, whole),
  }
}

fn mix(a: Int, b: Int, part: Int, whole: Int) -> u8 { u8(a + (b - a) * part / whole) }

pub fn Color.in_tone(self, tone: Tone) -> Color {
  match tone {
    :soft => @toward(white, 65, 100)
    :solid | :front => self
    :white => white
  }
}

pub fn Color.hex(self) -> Text { "#{@red.hex(2)}{@green.hex(2)}{@blue.hex(2)}" }

// A view's style takes this, and not text.
pub fn Color.for_style(self) -> colors.Color { colors.rgb(@red, @green, @blue) }

// Reads six hex digits after a #.
pub fn Color.from_hex(text: Str) -> Color? {
  bytes = try codec.from_hex(try text.strip_prefix("#"))
  [red, green, blue] = bytes else return none
  Color { red, green, blue }
}

test "a color reads back from its hex" (color: Color) {
  expect Color.from_hex(color.hex()) == color
}

expect Swatch.sky.color.hex() == "#1c7ee0"
expect Swatch.sky.color.in_tone(:soft).hex() == "#afd1f4"
