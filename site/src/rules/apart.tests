import ./film { Film }
import ./helpers { square, story_of }
import ./outline { ApartNumbers }
import ./story { Story }

// Each outline of A is right where one of B's is, and the first two have a number in common.
fn numbered_story() -> Story {
  var story = story_of(List.filled(2, [square(0, 0, 100), square(800, 0, 100)]))
  for i in 0..2 {
    story.keyframes[i].icon.outlines[0].apart = ApartNumbers.of([7])
  }

  story
}

fn fates(film: Film) -> List<(Int, Int)> {
  film.morphs[0].strands.map(it => (it.from else -1, it.to else -1))
}

test "only outlines with a number in common are kept apart" {
  var story = numbered_story()
  story.keyframes[0].icon.outlines[1].apart = ApartNumbers.of([8])
  story.keyframes[1].icon.outlines[1].apart = ApartNumbers.of([9])
  expect fates(Film(story)) == [(0, -1), (1, 1), (-1, 0)]
}

test "an earlier film's morph isn't reused if only the apart pairs differ" {
  var story = numbered_story()
  earlier = Film(story)
  story.keyframes[1].icon.outlines[0].apart = none
  later = Film(story, earlier: earlier)
  expect fates(later) == [(0, 0), (1, 1)]
  expect fates(Film(numbered_story(), earlier: later)) == fates(earlier)
}

test "in a story that was edited by hand, a pin on either outline comes first" {
  (from, to) = each((0, 0), (0, 1), (1, 0))
  var story = numbered_story()
  story.keyframes[0].icon.outlines[from].corners[0].pins.push(1)
  story.keyframes[1].icon.outlines[to].corners[0].pins.push(1)
  film = Film(story)
  expect film.morphs[0].apart == [] and fates(film).has((from, to))
}
