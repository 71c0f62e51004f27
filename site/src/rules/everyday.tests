// Everyday shapes melt without a twist. These tests only look at films, so they ask as much of the
// search however it's tuned.
import ./film { Film }
import ./helpers { polygon, story_of }

type Shape = e | f | h | l | t | u | z | arrow | up_arrow | chevron | plus | bolt

table corners_of(shape: Shape) -> List<(Int, Int)> {
  :e        => [
    (240, 160), (720, 160), (720, 280), (360, 280), (360, 420), (660, 420), (660, 540), (360, 540),
    (360, 680), (720, 680), (720, 800), (240, 800),
  ]
  :f        => [
    (240, 160), (720, 160), (720, 280), (360, 280), (360, 420), (660, 420), (660, 540), (360, 540),
    (360, 800), (240, 800),
  ]
  :h        => [
    (240, 160), (360, 160), (360, 420), (600, 420), (600, 160), (720, 160), (720, 800), (600, 800),
    (600, 540), (360, 540), (360, 800), (240, 800),
  ]
  :l        => [(240, 160), (360, 160), (360, 680), (720, 680), (720, 800), (240, 800)]
  :t        => [
    (200, 160), (760, 160), (760, 280), (540, 280), (540, 800), (420, 800), (420, 280), (200, 280),
  ]
  :u        => [
    (240, 160), (360, 160), (360, 680), (600, 680), (600, 160), (720, 160), (720, 800), (240, 800),
  ]
  :z        => [
    (240, 160), (720, 160), (720, 280), (400, 680), (720, 680), (720, 800), (240, 800), (240, 680),
    (560, 280), (240, 280),
  ]
  :arrow    => [(120, 420), (560, 420), (560, 240), (840, 480), (560, 720), (560, 540), (120, 540)]
  :up_arrow => [(420, 840), (420, 400), (240, 400), (480, 120), (720, 400), (540, 400), (540, 840)]
  :chevron  => [(280, 160), (440, 160), (720, 480), (440, 800), (280, 800), (560, 480)]
  :plus     => [
    (420, 160), (540, 160), (540, 420), (800, 420), (800, 540), (540, 540), (540, 800), (420, 800),
    (420, 540), (160, 540), (160, 420), (420, 420),
  ]
  :bolt     => [(560, 120), (500, 420), (720, 420), (400, 840), (460, 540), (240, 540)]
}

fn twists(from: Shape, to: Shape) -> Bool {
  not Film(story_of([[polygon(corners_of(from))], [polygon(corners_of(to))]])).twists.is_empty()
}

test "an E melts into an arrow with no red frame, and back" {
  expect not twists(:e, :arrow) and not twists(:arrow, :e)
}

test "letters, arrows and signs melt into each other with no red frame, but for one pair" {
  var twisted = List<Text>()
  for from in Shape.all {
    for to in Shape.all {
      if twists(from, to) { twisted.push("{from.name} to {to.name}") }
    }
  }

  // None of the search's candidates is clean for this one. The page marks its frames.
  expect twisted.filter(it => it != "arrow to z") == []
}
