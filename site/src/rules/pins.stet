// Pins between the corners of two icons, and which of them can hold together.
import ./geometry { Point }
import ./icon { Icon }
import ./matching { Tie, are_in_order }
import ./outline { PinNumber, Trace }

// One of an icon's corners.
pub data Spot { outline: Size, corner: Size }

pub data Pin { number: PinNumber, from: Spot, to: Spot }

// Why a pin or an apart pair is refused.
pub table Conflict | message: Str {
  other_tone       | "Those outlines have different tones. An outline only melts into one of its own tone."
  corner_taken     | "That corner is already pinned. Remove its pin first."
  outline_taken    | "Another pin already pairs one of those outlines with a different one."
  kept_apart       | "One of those outlines is kept apart. Let them melt first."
  out_of_order     | "That pin would cross the others, and turn the outline inside out."
  pinned_together  | "Those outlines are pinned together. Remove their pins to keep them apart."
}

// Whether the icon has such a corner, and it carries this number.
pub spec fn is_pinned(icon: Icon, spot: Spot, number: PinNumber) -> Bool {
  outline = icon.outlines.get(spot.outline) else return false
  corner = outline.corners.get(spot.corner) else return false
  corner.pins.has(number)
}

// Where the corner was drawn.
pub spec fn drawn_at(icon: Icon, spot: Spot) -> Point {
  corner = icon.outlines.get(spot.outline)?.corners.get(spot.corner)
    else return Point { x: -1, y: -1 }
  Point { x: corner.x, y: corner.y }
}

pub spec fn Pin.is_between(self, from: Icon, to: Icon) -> Bool {
  is_pinned(from, @from, @number) and is_pinned(to, @to, @number)
}

// The pins that two icons share, in order of their numbers.
pub fn between(from: Icon, to: Icon) -> List<Pin> {
  claim every pin: Pin { result.has(pin) == pin.is_between(from, to) }

  var pins = List<Pin>()
  (starts, ends) = (pinned_corners(from), pinned_corners(to))
  for i, (number, start) in starts {
    invariant every pin: Pin {
      pins.has(pin) == (starts[..i].has((pin.number, pin.from)) and ends.has((pin.number, pin.to)))
    }

    spec earlier = pins
    for j, (other, end) in ends {
      invariant every pin: Pin {
        pins.has(pin)
          == (earlier.has(pin)
            or (pin.number == number and pin.from == start and ends[..j].has((number, pin.to))))
      }

      if other == number { pins.push(Pin { number, from: start, to: end }) }
    }
  }

  pins.sorted_by(pin => pin.number)
}

pub fn corners_of(icon: Icon) -> List<(Spot, Point)> {
  var found = List<(Spot, Point)>()
  for outline, drawn in icon.outlines {
    for corner, at in drawn.corners { found.push((Spot { outline, corner }, at.point())) }
  }

  found
}

pub fn pinned_corners(icon: Icon) -> List<(PinNumber, Spot)> {
  claim every end: (PinNumber, Spot) { result.has(end) == is_pinned(icon, end.1, end.0) }

  var found = List<(PinNumber, Spot)>()
  for outline, drawn in icon.outlines {
    for corner, point in drawn.corners {
      invariant lists_pins_before(found, icon, outline, corner)

      spot = Spot { outline, corner }
      found.extend(point.pins.map(number => (number, spot)))
    }
  }

  found
}

spec fn lists_pins_before(
  found: [(PinNumber, Spot)],
  icon: Icon,
  outline: Int,
  corner: Int,
) -> Bool {
  every end: (PinNumber, Spot) {
    (number, spot) = end
    is_before = spot.outline < outline or (spot.outline == outline and spot.corner < corner)
    found.has(end) == (is_before and is_pinned(icon, spot, number))
  }
}

pub fn Spot.is_in(self, traces: [Trace]) -> Bool {
  @outline < traces.size and @corner < traces[@outline].corners.size
}

// Which of its ring's points this corner is.
pub fn Spot.index_in(self, traces: [Trace]) -> Int {
  if @is_in(traces) { traces[@outline].corners[@corner] } else { -1 }
}

pub fn Pin.tie(self, from: [Trace], to: [Trace]) -> Tie {
  Tie { from: @from.index_in(from), to: @to.index_in(to) }
}

// The pins on one outline of the first icon.
pub fn ties_on(outline: Int, from: [Trace], to: [Trace], pins: [Pin]) -> List<Tie> {
  pins.filter(pin => pin.from.outline == outline).map(pin => pin.tie(from, to))
}

fn joins_one_tone(pin: Pin, from: [Trace], to: [Trace]) -> Bool {
  pin.from.is_in(from)
    and pin.to.is_in(to)
    and from[pin.from.outline].tone == to[pin.to.outline].tone
}

// Two pins have both of their outlines in common, or neither.
fn agree(a: Pin, b: Pin) -> Bool {
  (a.from.outline == b.from.outline) == (a.to.outline == b.to.outline)
}

// Whether one morph can keep all of these pins.
pub fn all_fit(from: [Trace], to: [Trace], pins: [Pin]) -> Bool {
  pins.all(pin => joins_one_tone(pin, from, to))
    and pins.all(a => pins.all(b => agree(a, b)))
    and every outline in 0..from.size { are_in_order(ties_on(outline, from, to, pins)) }
}

// Whether one morph can keep all the pins that two icons share, however they're listed.
pub spec fn can_keep_pins(first: Icon, second: Icon) -> Bool {
  every pins: List<Pin> {
    if every pin in pins { pin.is_between(first, second) } {
      all_fit(first.traces(), second.traces(), pins)
    }
  }
}

// Taking pins away never stops the rest from fitting, and nor does their order.
pub proof fn fewer_fit(from: [Trace], to: [Trace], pins: [Pin], fewer: [Pin]) {
  require all_fit(from, to, pins) and every pin in fewer { pins.has(pin) }
  claim all_fit(from, to, fewer)

  prove every outline in 0..from.size { are_in_order(ties_on(outline, from, to, fewer)) } by {
    prove every tie in ties_on(outline, from, to, fewer) {
      ties_on(outline, from, to, pins).has(tie)
    }
  }
}

// Why a new pin can't be added to these, or none if it can.
pub fn conflict(from: [Trace], to: [Trace], pins: [Pin], new: Pin) -> Conflict? {
  spec is_taken = any pin in pins { pin.from == new.from or pin.to == new.to }
  claim if result is none { not is_taken and all_fit(from, to, pins + [new]) }

  // A pin is only refused if a corner is taken, or no morph could keep it with the others.
  claim every both: List<Pin> {
    if both == pins + [new] and all_fit(from, to, both) and not is_taken { result is none }
  }

  if pins.any(pin => pin.from == new.from or pin.to == new.to) { return :corner_taken }
  if not joins_one_tone(new, from, to) { return :other_tone }
  if not pins.all(pin => agree(pin, new)) { return :outline_taken }
  if not all_fit(from, to, pins + [new]) { return :out_of_order }
  none
}

// Leaves out each pin that conflicts with those before it, as one may once an outline is redrawn.
pub fn fitting(from: [Trace], to: [Trace], pins: [Pin]) -> List<Pin> {
  claim all_fit(from, to, result)
  claim if all_fit(from, to, pins) { result == pins }
  claim every pin in result { pins.has(pin) }

  if all_fit(from, to, pins) { return pins }
  var kept = List<Pin>()
  for pin in pins {
    if conflict(from, to, kept, pin) is none { kept = kept + [pin] }
  }

  kept
}
