import ./apart { Apart }
import ./film { Film }
import ./helpers { point, polygon, spot, square, story_of }
import ./icon { Icon, blank, max_outlines }
import ./marking { keep_apart, let_melt, remove_broken_marks }
import ./outline { Coordinate, Corner, Tone, max_corners }
import ./reshape
import ./pins { Conflict }

// Three squares, of which the first two are pinned at their first three corners.
fn pinned_story() -> Story {
  var story = story_of([[square(0, 0, 100)], [square(200, 0, 100)], [square(400, 0, 100)]])
  for corner in 0..3 { add_pin(edit story, 0, spot(0, corner), spot(0, corner)) }
  story
}

fn corners_pinned(story: Story, step: Size) -> List<(Size, Size)> {
  between(story.keyframes[step].icon, story.keyframes[step + 1].icon)
    .map(pin => (pin.from.corner, pin.to.corner))
}

test "a corner can have one pin to the icon before and another to the icon after" {
  var story = pinned_story()
  add_pin(edit story, 1, spot(0, 0), spot(0, 3))
  expect corners_pinned(story, 0) == [(0, 0), (1, 1), (2, 2)]
  expect corners_pinned(story, 1) == [(0, 3)]
  expect remove_broken_pins(edit story) == 0
}

test "a pin that's refused changes nothing" {
  var story = pinned_story()
  expect add_pin(edit story, 0, spot(0, 3), spot(0, 0)) fails Conflict.corner_taken
  expect story == pinned_story()
}

test "a pin follows its corner when another is put before it" {
  var story = pinned_story()
  story.keyframes[1].icon.outlines[0].corners.insert(1, Corner { x: 250, y: 0 })
  expect corners_pinned(story, 0) == [(0, 0), (1, 2), (2, 3)]
}

test "a pin goes when either of its corners does" {
  var story = pinned_story()
  _ = story.keyframes[1].icon.outlines[0].corners.remove(0)
  expect remove_broken_pins(edit story) == 1
  expect numbers_in(story) == [2, 3, 2, 3]
}

test "mirroring an outline breaks the pin that would now turn it inside out" {
  var story = pinned_story()
  for edit corner in story.keyframes[1].icon.outlines[0].corners { corner.x = 960 - corner.x }
  expect remove_broken_pins(edit story) == 1
  expect corners_pinned(story, 0) == [(0, 0), (1, 1)]
}

test "pins wait while their icons are apart, and work in either order" {
  var story = pinned_story()
  _ = story.move(2, 60)
  expect remove_broken_pins(edit story) == 0
  expect corners_pinned(story, 0) == [] and corners_pinned(story, 1) == []
  _ = story.move(0, 300)
  expect corners_pinned(story, 1) == [(0, 0), (1, 1), (2, 2)]
}

test "there's still a number for a pin once the highest has been used" {
  var story = pinned_story()
  story.keyframes[2].icon.outlines[0].corners[0].pins.push(9999)
  expect unused_number(story) == 4
}

type Few = Int where 0 <= it <= 7

// Each index is taken round again until it's in range.
data Place { icon: Few, outline: Few, corner: Few }

type Edit =
  | pin(Place, Few, Few)
  | unpin(Few)
  | keep_apart(Place, Few)
  | let_melt(Few, Few)
  | drag(Place, Coordinate, Coordinate)
  | bend(Place, Coordinate, Coordinate)
  | mirror(Place)
  | tone(Place, Tone)
  | add_corner(Place)
  | delete_corner(Place)
  | copy_outline(Place)
  | delete_outline(Place)
  | add_icon
  | delete_icon(Few)
  | reorder(Few, Few)

// The plain way to keep pins: every corner has a name, and a pin is two names. The oldest is first.
// A choice to keep two outlines apart has the name of any corner of each.
type Model {
  story: Story,
  names: List<List<List<Int>>> = [],
  pins: List<(Int, Int)> = [],
  choices: List<(Int, Int)> = [],
  last_name: Int = 0,
}

fn two_shapes() -> List<Outline> {
  [square(100, 100, 300), polygon([(500, 500), (500, 800), (700, 900), (900, 700), (800, 500)])]
}

// It begins with plenty of pins, so that most edits have one to break.
fn Model.new() -> Model {
  var model = Model { story: story_of([two_shapes(), two_shapes(), two_shapes()]) }
  for _ in 0..3 { model.names.push([model.new_names(4), model.new_names(5)]) }
  for icon in 0..2 {
    for outline in 0..2 {
      for corner in 0..3 {
        model.apply(:pin(Place { icon, outline, corner }, outline, corner))
      }
    }
  }

  model
}

fn Model.new_names(edit self, count: Size) -> List<Int> {
  @last_name += count
  List.filled_by(count, i => @last_name - i)
}

// The indexes of an icon, one of its outlines, and one of that's corners.
fn Model.find(self, place: Place) -> (Size, Size, Size)? {
  icon = place.icon % @names.size
  if @names[icon].is_empty() { return none }
  outline = place.outline % @names[icon].size
  (icon, outline, place.corner % @names[icon][outline].size)
}

fn Model.spot_named(self, icon: Size, name: Int) -> Spot? {
  outline = try @names[icon].find_where(it => it.has(name))
  spot(outline, try @names[icon][outline].find(name))
}

fn Model.ends_of(self, pin: (Int, Int), step: Size) -> (Spot, Spot)? {
  for (from, to) in [pin, (pin.1, pin.0)] {
    if @spot_named(step, from) is some(start) and @spot_named(step + 1, to) is some(end) {
      return (start, end)
    }
  }

  none
}

fn Model.pins_at(self, step: Size) -> List<(Spot, Spot)> {
  @pins.filter_map(it => @ends_of(it, step))
}

fn Model.apart_at(self, step: Size) -> List<Apart> {
  @choices
    .filter_map(it => @ends_of(it, step))
    .map(((from, to)) => Apart { from: from.outline, to: to.outline })
    .sorted_by(it => it.from)
}

fn Model.forget_choices(edit self, names: [Int]) {
  @choices.retain(it => not (names.has(it.0) or names.has(it.1)))
}

// Going round the first outline has to go round the second, so its corners wrap round at most once.
fn Model.can_join(self, step: Size, others: [(Spot, Spot)], from: Spot, to: Spot) -> Bool {
  first = @story.keyframes[step].icon.outlines[from.outline].trace()
  second = @story.keyframes[step + 1].icon.outlines[to.outline].trace()
  if first.tone != second.tone { return false }
  if @apart_at(step).any(it => it.from == from.outline or it.to == to.outline) { return false }
  for (start, end) in others {
    if start == from or end == to { return false }
    if (start.outline == from.outline) != (end.outline == to.outline) { return false }
  }

  round = (others.filter(it => it.0.outline == from.outline) + [(from, to)])
    .sorted_by(it => first.corners[it.0.corner])
    .map(it => second.corners[it.1.corner])
  List.filled_by(round.size, i => round[i] > round[(i + 1) % round.size]).count(it => it) <= 1
}

// Drops each pin that has lost a corner, or can't join those that are older.
fn Model.tidy(edit self) -> Size {
  count = @pins.size
  names = @names.flat_map(icon => icon.flat_map(outline => outline))
  wanted = @pins.filter(pin => names.has(pin.0) and names.has(pin.1))
  @pins.clear()
  for pin in wanted {
    fits = every step in 0..@story.step_count() {
      if @ends_of(pin, step) is some((from, to)) { @can_join(step, @pins_at(step), from, to) }
    }

    if fits { @pins.push(pin) }
  }

  count - @pins.size
}

fn Model.redraw(edit self, place: Place, change: fn(Outline, Size) -> Outline) {
  (icon, outline, corner) = @find(place) else return
  before = @story.keyframes[icon].icon.outlines[outline]
  @story.keyframes[icon].icon.outlines[outline] = change(before, corner)
}

// Makes an edit to the story as the page would, and keeps the names in step with it.
fn Model.apply(edit self, change: Edit) {
  match change {
    :pin(place, to_outline, to_corner) => {
      step = place.icon % @story.step_count()
      (_, a, i) = @find(Place { ..place, icon: step }) else return
      (_, b, j) =
        @find(Place { icon: step + 1, outline: to_outline, corner: to_corner }) else return
      if @can_join(step, @pins_at(step), spot(a, i), spot(b, j)) {
        expect add_pin(edit @story, step, spot(a, i), spot(b, j)) succeeds
        @pins.push((@names[step][a][i], @names[step + 1][b][j]))
      } else {
        expect add_pin(edit @story, step, spot(a, i), spot(b, j)) fails _
      }
    }
    :unpin(index) => if index < @pins.size {
      remove_pins(edit @story, Set.of([Set.of(numbers_in(@story)).keys().sorted()[index]]))
      _ = @pins.remove(index)
    }
    :keep_apart(place, to_outline) => {
      step = place.icon % @story.step_count()
      (_, from, _) = @find(Place { ..place, icon: step }) else return
      (_, to, _) = @find(Place { ..place, icon: step + 1, outline: to_outline }) else return

      // Only a row that melts has the button.
      (first, second) = (@story.keyframes[step].icon, @story.keyframes[step + 1].icon)
      if first.outlines[from].tone != second.outlines[to].tone { return }
      if @apart_at(step).any(it => it.from == from or it.to == to) { return }
      if @pins_at(step).any(it => it.0.outline == from or it.1.outline == to) {
        expect keep_apart(edit @story, step, Apart { from, to }) fails _
      } else {
        expect keep_apart(edit @story, step, Apart { from, to }) succeeds
        @choices.push((@names[step][from][0], @names[step + 1][to][0]))
      }
    }
    :let_melt(icon, index) => {
      step = icon % @story.step_count()
      here = @choices.filter(it => @ends_of(it, step) is not none)
      if here.is_empty() { return }
      choice = here[index % here.size]
      (from, to) = @ends_of(choice, step) else panic("it's in this step")
      let_melt(edit @story, step, Apart { from: from.outline, to: to.outline })
      @choices.retain(it => it != choice)
    }
    :drag(place, x, y) =>
      @redraw(place, (it, corner) => reshape.move_corner(it, corner, point(x, y)))
    :bend(place, x, y) => @redraw(place, (it, edge) => reshape.bend_edge(it, edge, point(x, y)))
    :mirror(place) => @redraw(place, (it, _) => reshape.mirror(it))
    :tone(place, tone) => {
      (icon, outline, _) = @find(place) else return
      if tone != @story.keyframes[icon].icon.outlines[outline].tone {
        @forget_choices(@names[icon][outline])
      }

      @redraw(place, (it, _) => Outline { ..it, tone })
    }
    :add_corner(place) => {
      (icon, outline, edge) = @find(place) else return
      if @names[icon][outline].size == max_corners { return }
      @redraw(place, (it, _) => reshape.split_edge(it, edge) else panic("there's room"))
      name = @new_names(1)[0]
      @names[icon][outline].insert(edge + 1, name)
    }
    :delete_corner(place) => {
      (icon, outline, corner) = @find(place) else return
      if @names[icon][outline].size == 3 { return }
      @redraw(
        place,
        (it, _) => reshape.remove_corner(it, corner) else panic("there's one to spare"),
      )
      gone = @names[icon][outline].remove(corner)
      for edit choice in @choices {
        if choice.0 == gone { choice.0 = @names[icon][outline][0] }
        if choice.1 == gone { choice.1 = @names[icon][outline][0] }
      }
    }
    :copy_outline(place) => {
      (icon, outline, _) = @find(place) else return
      if @names[icon].size == max_outlines { return }
      twin = @story.keyframes[icon].icon.outlines[outline].bare()
      @story.keyframes[icon].icon.outlines.push(twin)
      names = @new_names(twin.corners.size)
      @names[icon].push(names)
    }
    :delete_outline(place) => {
      (icon, outline, _) = @find(place) else return
      _ = @story.keyframes[icon].icon.outlines.remove(outline)
      @forget_choices(@names[icon].remove(outline))
    }
    :add_icon => if @story.can_add() {
      index = @story.add(Icon { ..blank(1), outlines: two_shapes() })
      names: List<List<Int>> = [@new_names(4), @new_names(5)]
      @names.insert(index, names)
    }
    :delete_icon(index) => if @story.can_remove() {
      @story.remove(index % @names.size)
      @forget_choices(@names.remove(index % @names.size).flat_map(it => it))
    }
    :reorder(index, slot) => {
      icon = index % @names.size
      names = @names.remove(icon)
      @names.insert(@story.move(icon, slot * 60), names)
    }
  }
}

test "after any edits, the pins are those that a plain list keeps, and the film has them all" (
  edits: List<Edit>,
) {
  var model = Model()
  for change in edits {
    model.apply(change)
    remove_broken_marks(edit model.story)
    expect remove_broken_pins(edit model.story) == model.tidy()
    expect numbers_in(model.story).size == 2 * model.pins.size
    for step in 0..model.story.step_count() {
      pins = between(model.story.keyframes[step].icon, model.story.keyframes[step + 1].icon)
      expect pins.map(it => (it.from, it.to)) == model.pins_at(step)
    }
  }

  for step, morph in Film(model.story).morphs {
    expect morph.pins.map(it => (it.from, it.to)) == model.pins_at(step)
  }
}

test "after any edits, the choices are those that a plain list keeps, and their outlines don't melt" (
  edits: List<Edit>,
) {
  // Each icon gets two outlines that have no pins, and most of those are kept apart.
  var model = Model()
  for icon in 0..3 {
    for outline in 0..2 {
      model.apply(:copy_outline(Place { icon, outline, corner: 0 }))
    }
  }

  for (icon, outline, other) in [(0, 2, 3), (0, 3, 2), (1, 2, 2)] {
    model.apply(:keep_apart(Place { icon, outline, corner: 0 }, other))
  }

  expect model.choices.size == 3
  for change in edits {
    model.apply(change)
    remove_broken_marks(edit model.story)
    expect remove_broken_pins(edit model.story) == model.tidy()
    outlines = model.story.keyframes.flat_map(it => it.icon.outlines)
    expect outlines.sum(it => it.marks().size) == 2 * model.choices.size
    for step in 0..model.story.step_count() {
      expect kept_apart(model.story.keyframes[step].icon, model.story.keyframes[step + 1].icon)
        == model.apart_at(step)
    }
  }

  for step, morph in Film(model.story).morphs {
    expect morph.pins.map(it => (it.from, it.to)) == model.pins_at(step)
    fates = morph.strands.map(it => (it.from else -1, it.to else -1))
    expect model.apart_at(step).all(it => fates.has((it.from, -1)) and fates.has((-1, it.to)))
  }
}
