// Pinning takes two clicks, one on each of a step's icons. This is what's known between them.
import ./commands
import ./player
import ./rules/icon { Icon }
import ./rules/outline { PinNumber }
import ./rules/pinboard { add_pin, remove_pins }
import ./rules/pins { Conflict, Pin, Spot, conflict }
import ./studio

pub type Side = first | second

// `icon` is what the corner's icon was like then, so that a pick can't outlive its corner.
data Pick { step: Size, side: Side, spot: Spot, icon: Icon, refusal: Conflict? = none }

var last_pick: Pick? = none

live step = player.phase.step

live pick: Pick? = if @last_pick is some(last)
    and last.step == @step
    and last.icon == icon_on(last.side) {
  last
} else {
  none
}

pub live morph = studio.film.morphs[@step]
pub live picked_side = @pick.map(it => it.side)
pub live refusal: Conflict? = @pick?.refusal

pub fn Side.other(self) -> Side {
  if self == :first { :second } else { :first }
}

pub fn index_on(side: Side) -> Size {
  if side == :first { @step } else { @step + 1 }
}

pub fn icon_on(side: Side) -> Icon { studio.story.keyframes[index_on(side)].icon }

fn end_of(pin: Pin, side: Side) -> Spot {
  if side == :first { pin.from } else { pin.to }
}

// The place among the step's pins of the one that's on this corner.
pub fn pin_on(side: Side, spot: Spot) -> Size? {
  @morph.pins.find_where(it => end_of(it, side) == spot)
}

pub fn is_picked(side: Side, spot: Spot) -> Bool {
  @pick is some(picked) and picked.side == side and picked.spot == spot
}

// Whether pinning this corner to the one that's been picked would be refused.
pub fn is_ruled_out(side: Side, spot: Spot) -> Bool {
  (from, to) = ends_with(side, spot) else return false
  pin = Pin { number: 1, from, to }
  @morph.apart.any(pair => pair.clashes_with(pin))
    or conflict(@morph.from, @morph.to, @morph.pins, pin) is not none
}

// The two ends of the pin that a click on this corner would finish.
fn ends_with(side: Side, spot: Spot) -> (Spot, Spot)? {
  picked = try @pick
  if picked.side == side { return none }
  if side == :second { (picked.spot, spot) } else { (spot, picked.spot) }
}

pub fn choose(side: Side, spot: Spot) {
  player.pause()
  if ends_with(side, spot) is some((from, to)) {
    finish(from, to)
  } else if is_picked(side, spot) {
    cancel()
  } else if pin_on(side, spot) is some(index) {
    unpin([@morph.pins[index].number])
  } else {
    pick_corner(side, spot)
  }
}

fn pick_corner(shown_side: Side, spot: Spot) {
  index = commands.stay_on_icon(index_on(shown_side))
  side = if index == @step { Side.first } else { Side.second }
  @last_pick = Pick { step: @step, side, spot, icon: icon_on(side) }
}

// After a refusal the first corner stays picked, so that another partner can be tried.
fn finish(from: Spot, to: Spot) {
  commands.change_step(story => add_pin(edit story, @step, from, to)) catch reason {
    if edit @last_pick is some(last) { last.refusal = reason }
    return
  }

  cancel()
}

pub fn cancel() { @last_pick = none }

pub fn unpin(numbers: [PinNumber]) {
  commands.change(story => remove_pins(edit story, Set.of(numbers)))
  cancel()
}
