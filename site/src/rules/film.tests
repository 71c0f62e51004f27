import ./helpers {
  bow_tie, briefly_twisting_story, polygon, spinning_story, spot, square, story_of, twisting_story,
}
import ./outline { Outline }
import ./pinboard { add_pin }

test "the sample never twists" { expect Film(Story.sample()).twists == [] }

test "just the frames that are inside out are reported" {
  var story = twisting_story()
  story.keyframes[0].rest = 20
  story.keyframes[0].easing = :steady
  expect Film(story).twists == [Twist { step: 0, first: 40, last: 86 }]
}

test "an outline that's drawn crossing itself is reported while its icon rests" {
  film = Film(story_of([[], [bow_tie()], []]))
  expect film.twists.map(it => it.step) == [0, 1]
  expect film.is_twisted_at(120) and film.is_twisted_at(150)
  expect not film.is_twisted_at(0) and not film.is_twisted_at(240)
}

test "a film that reuses an earlier one is the same as a fresh one" {
  var story = twisting_story()
  earlier = Film(story)
  story.keyframes[0].easing = :ease_in
  _ = story.add(Icon { ..story.keyframes[0].icon, outlines: [square(0, 0, 50)] })
  add_pin(edit story, 1, spot(0, 0), spot(0, 1))
  (reused, fresh) = (Film(story, earlier: earlier), Film(story))
  expect reused.morphs == fresh.morphs
  expect reused.twists == fresh.twists and reused.twists != earlier.twists
}

test "a twist that's over between two frames is reported at the first of them" {
  expect Film(briefly_twisting_story()).twists == [Twist { step: 0, first: 113, last: 113 }]
}

test "a twist in any one of the outlines is reported" {
  var outlines: List<Outline> = [square(500, 0, 100), square(700, 0, 100)]
  outlines.insert(each(0..3), bow_tie())
  expect Film(story_of([outlines, outlines])).twists.map(it => (it.first, it.last)) == [(0, 156)]
}

test "a square that's pinned to its opposite corners is reported where it collapses to a point" {
  expect Film(spinning_story(square(300, 300, 200))).twists
    == [Twist { step: 0, first: 78, last: 78 }]
}

type Side = Int where 1 <= it <= 960
type QuarterTurns = Int where 0 <= it <= 3

// Its width and height may pass through zero far apart, or at once, and on a stage or between two.
test "a box twists just if its pins make its sides swap over" (
  sides: [(Side, Side); 2],
  is_square: Bool,
  quarter_turns: QuarterTurns,
) {
  var story = story_of(sides.map(((width, other)) => {
    height = if is_square { width } else { other }
    [polygon([(0, 0), (width, 0), (width, height), (0, height)])]
  }))

  for corner in 0..4 {
    add_pin(edit story, 0, spot(0, corner), spot(0, (corner + quarter_turns) % 4))
  }

  expect Film(story).twists.is_empty() == (quarter_turns != 2)
}

test "a hook melts into an arrowhead without even a brief twist" {
  hook = polygon([(320, 880), (560, 740), (400, 640), (360, 40), (620, 900)])
  arrowhead = polygon([(440, 280), (880, 520), (540, 600), (440, 660), (340, 460)])
  expect Film(story_of([[hook], [arrowhead]])).twists == []
}
