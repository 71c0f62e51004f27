// Reads a path's `d` attribute.
import scan { Scanner }
import vectors { vec2 }
import ./curve { Loop, Pen, Vector }
import ./numbers { read_number, read_vector, skip_separator, spaces }
import ./refusal { Refusal }

// The last control point of the command before, which S and T mirror if it's of their own kind.
type Handle = absent | cubic(Vector) | quadratic(Vector)

// A browser would draw as far as a mistake, but that's not the icon that was meant.
pub fn loops_of_path(text: Str) -> List<Loop> {
  var input = scan.new(text.trim()), pen = Pen(), handle = Handle.absent
  if input.peek_byte() is some(first) and first is not 'M' | 'm' { fail Refusal.invalid }
  var repeated: u8? = none
  while input.peek_byte() is some(next) {
    is_letter = next is 'A'..='Z' | 'a'..='z'
    command = if is_letter { next } else { repeated else fail Refusal.invalid }
    if is_letter {
      _ = input.next()
      input.skip_while(spaces)
    }

    handle = draw(edit pen, edit input, command, handle)
    repeated = match command {
      'M' => 'L'
      'm' => 'l'
      'Z' | 'z' => none
      else => command
    }
  }

  pen.finish()
}

fn draw(edit pen: Pen, edit input: Scanner, command: u8, before: Handle) -> Handle {
  at = pen.at
  origin = if command is 'a'..='z' { at } else { vec2(0.0, 0.0) }
  match command {
    'M' | 'm' => pen.move_to(origin + read_vector(edit input))
    'L' | 'l' => pen.line_to(origin + read_vector(edit input))
    'H' | 'h' => pen.line_to(vec2(origin.x + read_number(edit input), at.y))
    'V' | 'v' => pen.line_to(vec2(at.x, origin.y + read_number(edit input)))
    'C' | 'c' | 'S' | 's' => {
      mirrored = if before is :cubic(control) { at * 2.0 - control } else { at }
      first = if command is 'C' | 'c' { origin + read_vector(edit input) } else { mirrored }
      second = origin + read_vector(edit input)
      pen.cubic_to(first, second, origin + read_vector(edit input))
      return :cubic(second)
    }
    'Q' | 'q' | 'T' | 't' => {
      mirrored = if before is :quadratic(control) { at * 2.0 - control } else { at }
      only = if command is 'Q' | 'q' { origin + read_vector(edit input) } else { mirrored }
      pen.quadratic_to(only, origin + read_vector(edit input))
      return :quadratic(only)
    }
    'A' | 'a' => {
      radii = read_vector(edit input)
      degrees = read_number(edit input)
      is_large = read_flag(edit input)
      is_clockwise = read_flag(edit input)
      end = origin + read_vector(edit input)
      pen.arc_to(end, radii, degrees: degrees, is_large: is_large, is_clockwise: is_clockwise)
    }
    'Z' | 'z' => pen.close()
    else => fail Refusal.invalid
  }

  :absent
}

// A flag is a single digit, so the next number may follow it with no gap.
fn read_flag(edit input: Scanner) -> Bool {
  is_set = input.eat("1")
  if not (is_set or input.eat("0")) { fail Refusal.invalid }
  skip_separator(edit input)
  is_set
}
