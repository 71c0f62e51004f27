// SVG's way of writing numbers, which needs nothing between two if it's clear where one ends.
import scan { Scanner }
import vectors { vec2 }
import ./curve { Vector }
import ./refusal { Refusal }

pub const spaces = ascii_set(" \t\r\n")
const digits = ascii_set("0123456789")

pub fn skip_separator(edit input: Scanner) {
  input.skip_while(spaces)
  if input.eat(",") { input.skip_while(spaces) }
}

// Reads a number and the separator after it.
pub fn read_number(edit input: Scanner) -> F64 {
  start = input.offset()
  _ = input.eat("-") or input.eat("+")
  input.skip_while(digits)
  if input.eat(".") { input.skip_while(digits) }
  if input.eat("e") or input.eat("E") {
    _ = input.eat("-") or input.eat("+")
    input.skip_while(digits)
  }

  number = finite_number(input.text_since(start)) else fail Refusal.invalid
  skip_separator(edit input)
  number
}

pub fn read_vector(edit input: Scanner) -> Vector {
  x = read_number(edit input)
  vec2(x, read_number(edit input))
}

pub fn numbers_in(text: Str) -> List<F64> {
  var input = scan.new(text.trim()), numbers = List<F64>()
  while not input.is_at_end() { numbers.push(read_number(edit input)) }
  numbers
}

pub fn finite_number(text: Str) -> F64? {
  number = try text.to_float()
  if number.is_finite() { number } else { none }
}

expect numbers_in(" 1-2.5.5,+3 , 1e2-1E-1\n4.") == [1.0, -2.5, 0.5, 3.0, 100.0, -0.1, 4.0]
expect numbers_in(each("1,,2", "1e", "-", ".", "1px", "NaN", "1e999")) fails Refusal.invalid
