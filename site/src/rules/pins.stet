// Pins between the corners of two icons, and which of them can hold together.
import ./geometry { Point }
import ./icon { Icon }
import ./matching { Tie, are_in_order }
import ./outline { PinNumber, Trace }

// One of an icon's corners.
pub data Spot { outline: Size, corner: Size }

pub data Pin { number: PinNumber, from: Spot, to: Spot }

pub table Conflict | message: Str {
  other_tone       | "Those outlines have different tones. An outline only melts into one of its own tone."
  corner_taken     | "That corner is already pinned. Remove its pin first."
  outline_taken    | "Another pin already pairs one of those outlines with a different one."
  out_of_order     | "That pin would cross the others, and turn the outline inside out."
}

// The pins that two icons share, in order of their numbers.
pub fn between(from: Icon, to: Icon) -> List<Pin> {
  var pins = List<Pin>()
  ends = pinned_corners(to)
  for (number, start) in pinned_corners(from) {
    for (other, end) in ends {
      if other == number { pins.push(Pin { number, from: start, to: end }) }
    }
  }

  pins.sorted_by(pin => pin.number)
}

pub fn corners_of(icon: Icon) -> List<(Spot, Point)> {
  var found = List<(Spot, Point)>()
  for outline, drawn in icon.outlines {
    for corner, at in drawn.corners { found.push((Spot { outline, corner }, at.point())) }
  }

  found
}

pub fn pinned_corners(icon: Icon) -> List<(PinNumber, Spot)> {
  var found = List<(PinNumber, Spot)>()
  for outline, drawn in icon.outlines {
    for corner, point in drawn.corners {
      for number in point.pins { found.push((number, Spot { outline, corner })) }
    }
  }

  found
}

pub fn Spot.is_in(self, traces: [Trace]) -> Bool {
  @outline < traces.size and @corner < traces[@outline].corners.size
}

// Which of its ring's points this corner is.
pub fn Spot.index_in(self, traces: [Trace]) -> Int {
  if @is_in(traces) { traces[@outline].corners[@corner] } else { -1 }
}

pub fn Pin.tie(self, from: [Trace], to: [Trace]) -> Tie {
  Tie { from: @from.index_in(from), to: @to.index_in(to) }
}

// The pins on one outline of the first icon.
pub fn ties_on(outline: Int, from: [Trace], to: [Trace], pins: [Pin]) -> List<Tie> {
  pins.filter(pin => pin.from.outline == outline).map(pin => pin.tie(from, to))
}

fn joins_one_tone(pin: Pin, from: [Trace], to: [Trace]) -> Bool {
  pin.from.is_in(from)
    and pin.to.is_in(to)
    and from[pin.from.outline].tone == to[pin.to.outline].tone
}

// Two pins have both of their outlines in common, or neither.
fn agree(a: Pin, b: Pin) -> Bool {
  (a.from.outline == b.from.outline) == (a.to.outline == b.to.outline)
}

// Whether one morph can keep all of these pins.
pub fn all_fit(from: [Trace], to: [Trace], pins: [Pin]) -> Bool {
  pins.all(pin => joins_one_tone(pin, from, to))
    and pins.all(a => pins.all(b => agree(a, b)))
    and every outline in 0..from.size { are_in_order(ties_on(outline, from, to, pins)) }
}

// Why a new pin can't be added to these, or none if it can.
pub fn conflict(from: [Trace], to: [Trace], pins: [Pin], new: Pin) -> Conflict? {
  claim if result is none { all_fit(from, to, pins + [new]) }

  if pins.any(pin => pin.from == new.from or pin.to == new.to) { return :corner_taken }
  if not joins_one_tone(new, from, to) { return :other_tone }
  if not pins.all(pin => agree(pin, new)) { return :outline_taken }
  if not all_fit(from, to, pins + [new]) { return :out_of_order }
  none
}

// Leaves out each pin that conflicts with those before it, as one may once an outline is redrawn.
pub fn fitting(from: [Trace], to: [Trace], pins: [Pin]) -> List<Pin> {
  claim all_fit(from, to, result)
  claim if all_fit(from, to, pins) { result == pins }

  if all_fit(from, to, pins) { return pins }
  var kept = List<Pin>()
  for pin in pins {
    if conflict(from, to, kept, pin) is none { kept = kept + [pin] }
  }

  kept
}
