// Pins and apart pairs, against a plain model of both under random edits.
import ./apart { Apart, kept_apart }
import ./film { Film }
import ./helpers { point, polygon, spot, square, story_of }
import ./icon { Icon, blank, max_outlines }
import ./keeping_apart { keep_apart, let_melt }
import ./outline { Coordinate, Outline, PinNumber, Tone, max_corners }
import ./pinboard { add_pin, remove_pins }
import ./pins { Spot, between }
import ./reshape
import ./story { Story }
import ./tidying { tidy }

type Few = Int where 0 <= it <= 7

// Each index is taken round again until it's in range.
data Place { icon: Few, outline: Few, corner: Few }

type Edit =
  | pin(Place, Few, Few)
  | unpin(Few)
  | keep_apart(Place, Few)
  | let_melt(Few, Few)
  | drag(Place, Coordinate, Coordinate)
  | bend(Place, Coordinate, Coordinate)
  | mirror(Place)
  | tone(Place, Tone)
  | add_corner(Place)
  | delete_corner(Place)
  | copy_outline(Place)
  | delete_outline(Place)
  | add_icon
  | delete_icon(Few)
  | reorder(Few, Few)

// The plain way to keep pins: every corner has a name, and a pin is two names. The oldest is first.
// An apart pair has the name of any corner of each of its outlines.
type Model {
  story: Story,
  names: List<List<List<Int>>> = [],
  pins: List<(Int, Int)> = [],
  apart: List<(Int, Int)> = [],
  last_name: Int = 0,
}

fn two_shapes() -> List<Outline> {
  [square(100, 100, 300), polygon([(500, 500), (500, 800), (700, 900), (900, 700), (800, 500)])]
}

// It begins with plenty of pins, so that most edits have one to break.
fn Model.new() -> Model {
  var model = Model { story: story_of([two_shapes(), two_shapes(), two_shapes()]) }
  for _ in 0..3 { model.names.push([model.new_names(4), model.new_names(5)]) }
  for icon in 0..2 {
    for outline in 0..2 {
      for corner in 0..3 { model.pin(Place { icon, outline, corner }, outline, corner) }
    }
  }

  model
}

fn Model.new_names(edit self, count: Size) -> List<Int> {
  @last_name += count
  List.filled_by(count, i => @last_name - i)
}

// The indexes of an icon, one of its outlines, and one of that's corners.
fn Model.find(self, place: Place) -> (Size, Size, Size)? {
  icon = place.icon % @names.size
  if @names[icon].is_empty() { return none }
  outline = place.outline % @names[icon].size
  (icon, outline, place.corner % @names[icon][outline].size)
}

fn Model.spot_named(self, icon: Size, name: Int) -> Spot? {
  outline = try @names[icon].find_where(it => it.has(name))
  spot(outline, try @names[icon][outline].find(name))
}

fn Model.ends_of(self, pin: (Int, Int), step: Size) -> (Spot, Spot)? {
  for (from, to) in [pin, (pin.1, pin.0)] {
    if @spot_named(step, from) is some(start) and @spot_named(step + 1, to) is some(end) {
      return (start, end)
    }
  }

  none
}

fn Model.pins_at(self, step: Size) -> List<(Spot, Spot)> {
  @pins.filter_map(it => @ends_of(it, step))
}

fn Model.apart_at(self, step: Size) -> List<Apart> {
  @apart
    .filter_map(it => @ends_of(it, step))
    .map(((from, to)) => Apart { from: from.outline, to: to.outline })
    .sorted_by(it => it.from)
}

fn Model.forget_apart(edit self, names: [Int]) {
  @apart.retain(it => not (names.has(it.0) or names.has(it.1)))
}

// Going round the first outline has to go round the second, so its corners wrap round at most once.
fn Model.can_join(self, step: Size, others: [(Spot, Spot)], from: Spot, to: Spot) -> Bool {
  first = @story.keyframes[step].icon.outlines[from.outline].trace()
  second = @story.keyframes[step + 1].icon.outlines[to.outline].trace()
  if first.tone != second.tone { return false }
  if @apart_at(step).any(it => it.from == from.outline or it.to == to.outline) { return false }
  for (start, end) in others {
    if start == from or end == to { return false }
    if (start.outline == from.outline) != (end.outline == to.outline) { return false }
  }

  round = (others.filter(it => it.0.outline == from.outline) + [(from, to)])
    .sorted_by(it => first.corners[it.0.corner])
    .map(it => second.corners[it.1.corner])
  List.filled_by(round.size, i => round[i] > round[(i + 1) % round.size]).count(it => it) <= 1
}

// Drops each pin that has lost a corner, or can't join those that are older.
fn Model.tidy(edit self) -> Size {
  count = @pins.size
  names = @names.flat_map(icon => icon.flat_map(outline => outline))
  wanted = @pins.filter(pin => names.has(pin.0) and names.has(pin.1))
  @pins.clear()
  for pin in wanted {
    fits = every step in 0..@story.step_count() {
      if @ends_of(pin, step) is some((from, to)) { @can_join(step, @pins_at(step), from, to) }
    }

    if fits { @pins.push(pin) }
  }

  count - @pins.size
}

// Makes an edit to the story as the page would, and keeps the names in step with it.
fn Model.apply(edit self, change: Edit) {
  match change {
    :pin(place, to_outline, to_corner) => @pin(place, to_outline, to_corner)
    :unpin(index) => @unpin(index)
    :keep_apart(place, to_outline) => @keep_apart(place, to_outline)
    :let_melt(icon, index) => @let_melt(icon, index)
    :drag(place, x, y) =>
      @redraw(place, (it, corner) => reshape.move_corner(it, corner, point(x, y)))
    :bend(place, x, y) => @redraw(place, (it, edge) => reshape.bend_edge(it, edge, point(x, y)))
    :mirror(place) => @redraw(place, (it, _) => reshape.mirror(it))
    :tone(place, tone) => @set_tone(place, tone)
    :add_corner(place) => @add_corner(place)
    :delete_corner(place) => @delete_corner(place)
    :copy_outline(place) => @copy_outline(place)
    :delete_outline(place) => @delete_outline(place)
    :add_icon => @add_icon()
    :delete_icon(index) => @delete_icon(index)
    :reorder(index, slot) => @reorder(index, slot)
  }
}

fn Model.pin(edit self, place: Place, to_outline: Few, to_corner: Few) {
  step = place.icon % @story.step_count()
  (_, a, i) = @find(Place { ..place, icon: step }) else return
  (_, b, j) = @find(Place { icon: step + 1, outline: to_outline, corner: to_corner }) else return
  if @can_join(step, @pins_at(step), spot(a, i), spot(b, j)) {
    expect add_pin(edit @story, step, spot(a, i), spot(b, j)) succeeds
    @pins.push((@names[step][a][i], @names[step + 1][b][j]))
  } else {
    expect add_pin(edit @story, step, spot(a, i), spot(b, j)) fails _
  }
}

fn Model.unpin(edit self, index: Few) {
  if index >= @pins.size { return }
  remove_pins(edit @story, Set.of([Set.of(pin_numbers(@story)).keys().sorted()[index]]))
  _ = @pins.remove(index)
}

fn Model.keep_apart(edit self, place: Place, to_outline: Few) {
  step = place.icon % @story.step_count()
  (_, from, _) = @find(Place { ..place, icon: step }) else return
  (_, to, _) = @find(Place { ..place, icon: step + 1, outline: to_outline }) else return

  // Only a row that melts has the button.
  (first, second) = (@story.keyframes[step].icon, @story.keyframes[step + 1].icon)
  if first.outlines[from].tone != second.outlines[to].tone { return }
  if @apart_at(step).any(it => it.from == from or it.to == to) { return }
  if @pins_at(step).any(it => it.0.outline == from or it.1.outline == to) {
    expect keep_apart(edit @story, step, Apart { from, to }) fails _
  } else {
    expect keep_apart(edit @story, step, Apart { from, to }) succeeds
    @apart.push((@names[step][from][0], @names[step + 1][to][0]))
  }
}

fn Model.let_melt(edit self, icon: Few, index: Few) {
  step = icon % @story.step_count()
  here = @apart.filter(it => @ends_of(it, step) is not none)
  if here.is_empty() { return }
  pair = here[index % here.size]
  (from, to) = @ends_of(pair, step) else panic("it's in this step")
  let_melt(edit @story, step, Apart { from: from.outline, to: to.outline })
  @apart.retain(it => it != pair)
}

fn Model.redraw(edit self, place: Place, change: fn(Outline, Size) -> Outline) {
  (icon, outline, corner) = @find(place) else return
  before = @story.keyframes[icon].icon.outlines[outline]
  @story.keyframes[icon].icon.outlines[outline] = change(before, corner)
}

fn Model.set_tone(edit self, place: Place, tone: Tone) {
  (icon, outline, _) = @find(place) else return
  if tone != @story.keyframes[icon].icon.outlines[outline].tone {
    @forget_apart(@names[icon][outline])
  }

  @redraw(place, (it, _) => Outline { ..it, tone })
}

fn Model.add_corner(edit self, place: Place) {
  (icon, outline, edge) = @find(place) else return
  if @names[icon][outline].size == max_corners { return }
  @redraw(place, (it, _) => reshape.split_edge(it, edge) else panic("there's room"))
  name = @new_names(1)[0]
  @names[icon][outline].insert(edge + 1, name)
}

fn Model.delete_corner(edit self, place: Place) {
  (icon, outline, corner) = @find(place) else return
  if @names[icon][outline].size == 3 { return }
  @redraw(place, (it, _) => reshape.remove_corner(it, corner) else panic("there's one to spare"))
  gone = @names[icon][outline].remove(corner)
  for edit pair in @apart {
    if pair.0 == gone { pair.0 = @names[icon][outline][0] }
    if pair.1 == gone { pair.1 = @names[icon][outline][0] }
  }
}

fn Model.copy_outline(edit self, place: Place) {
  (icon, outline, _) = @find(place) else return
  if @names[icon].size == max_outlines { return }
  twin = @story.keyframes[icon].icon.outlines[outline].bare()
  @story.keyframes[icon].icon.outlines.push(twin)
  names = @new_names(twin.corners.size)
  @names[icon].push(names)
}

fn Model.delete_outline(edit self, place: Place) {
  (icon, outline, _) = @find(place) else return
  _ = @story.keyframes[icon].icon.outlines.remove(outline)
  @forget_apart(@names[icon].remove(outline))
}

fn Model.add_icon(edit self) {
  if not @story.can_add() { return }
  index = @story.add(Icon { ..blank(1), outlines: two_shapes() })
  names: List<List<Int>> = [@new_names(4), @new_names(5)]
  @names.insert(index, names)
}

fn Model.delete_icon(edit self, index: Few) {
  if not @story.can_remove() { return }
  @story.remove(index % @names.size)
  @forget_apart(@names.remove(index % @names.size).flat_map(it => it))
}

fn Model.reorder(edit self, index: Few, slot: Few) {
  icon = index % @names.size
  names = @names.remove(icon)
  @names.insert(@story.move(icon, slot * 60), names)
}

// A pin's number is listed once for each of its corners.
fn pin_numbers(story: Story) -> List<PinNumber> {
  story.keyframes
    .flat_map(keyframe => keyframe.icon.outlines)
    .flat_map(outline => outline.corners)
    .flat_map(corner => corner.pins)
}

test "after any edits, the pins are those that a plain list keeps, and the film has them all" (
  edits: List<Edit>,
) {
  var model = Model()
  for change in edits {
    model.apply(change)
    expect tidy(edit model.story) == model.tidy()
    expect pin_numbers(model.story).size == 2 * model.pins.size
    for step in 0..model.story.step_count() {
      pins = between(model.story.keyframes[step].icon, model.story.keyframes[step + 1].icon)
      expect pins.map(it => (it.from, it.to)) == model.pins_at(step)
    }
  }

  for step, morph in Film(model.story).morphs {
    expect morph.pins.map(it => (it.from, it.to)) == model.pins_at(step)
  }
}

test "after any edits, the apart pairs are those that a plain list keeps, and they don't melt" (
  edits: List<Edit>,
) {
  // Each icon gets two outlines that have no pins, and most of those are kept apart.
  var model = Model()
  for icon in 0..3 {
    for outline in 0..2 { model.copy_outline(Place { icon, outline, corner: 0 }) }
  }

  for (icon, outline, other) in [(0, 2, 3), (0, 3, 2), (1, 2, 2)] {
    model.keep_apart(Place { icon, outline, corner: 0 }, other)
  }

  expect model.apart.size == 3
  for change in edits {
    model.apply(change)
    expect tidy(edit model.story) == model.tidy()
    outlines = model.story.keyframes.flat_map(it => it.icon.outlines)
    expect outlines.sum(it => it.apart_numbers().size) == 2 * model.apart.size
    for step in 0..model.story.step_count() {
      expect kept_apart(model.story.keyframes[step].icon, model.story.keyframes[step + 1].icon)
        == model.apart_at(step)
    }
  }

  for step, morph in Film(model.story).morphs {
    expect morph.pins.map(it => (it.from, it.to)) == model.pins_at(step)
    fates = morph.strands.map(it => (it.from else -1, it.to else -1))
    expect model.apart_at(step).all(it => fates.has((it.from, -1)) and fates.has((-1, it.to)))
  }
}
