// Short ways to write the shapes that tests use.
import math
import ./geometry { Point, on_board }
import ./icon { Icon, Swatch }
import ./outline { Corner, Outline, Tone, Trace }
import ./pinboard { add_pin }
import ./pins { Pin, Spot }
import ./ring { Ring }
import ./story { Story }

pub fn point(x: Int, y: Int) -> Point { Point { x, y } }

pub fn path(pairs: [(Int, Int)]) -> List<Point> { pairs.map(((x, y)) => point(x, y)) }

pub fn ring_of(pairs: [(Int, Int)]) -> Ring { Ring { points: path(pairs) } }

pub fn polygon(pairs: [(Int, Int)], tone: Tone = :solid) -> Outline {
  Outline { corners: pairs.map(((x, y)) => Corner { x, y }), tone }
}

// Its corners run clockwise from the top left.
pub fn square(x: Int, y: Int, side: Int, tone: Tone = :solid) -> Outline {
  polygon([(x, y), (x + side, y), (x + side, y + side), (x, y + side)], tone: tone)
}

// It crosses itself at (100, 100).
pub fn bow_tie() -> Outline { polygon([(0, 0), (300, 300), (300, 100), (0, 100)]) }

pub fn traces(outlines: [Outline]) -> List<Trace> { outlines.map(it => it.trace()) }

// Each end is an outline's index and a corner's.
pub fn pin(from: (Size, Size), to: (Size, Size)) -> Pin {
  Pin {
    number: 1,
    from: Spot { outline: from.0, corner: from.1 },
    to: Spot { outline: to.0, corner: to.1 },
  }
}

pub fn spot(outline: Size, corner: Size) -> Spot { Spot { outline, corner } }

// A story with one icon for each list of outlines, named A, B and so on.
pub fn story_of(drawings: [List<Outline>]) -> Story {
  Story.of(List.filled_by(drawings.size, i => Icon {
    name: "ABCDEFGH"[i..i + 1],
    color: Swatch.all[i % Swatch.all.size].color,
    outlines: drawings[i],
  }))
}

// A square is pinned to a wide box so that it has to spin right round. Its width passes through
// zero a fifth of the way along and its height at two thirds, and in between it is inside out.
pub fn twisting_story() -> Story {
  spinning_story(polygon([(100, 400), (900, 400), (900, 500), (100, 500)]))
}

// Each corner of a square is pinned to the opposite corner of this box.
pub fn spinning_story(box: Outline) -> Story {
  var story = story_of([[square(300, 300, 200)], [box]])
  for corner in 0..4 {
    add_pin(edit story, 0, spot(0, corner), spot(0, (corner + 2) % 4))
  }

  story
}

// The square's height passes through zero at 227 of 500 and its width at 238, while frames 113 and
// 114 show 208 and 250.
pub fn briefly_twisting_story() -> Story {
  var story = twisting_story()
  for edit corner in story.keyframes[1].icon.outlines[0].corners {
    (corner.x, corner.y) =
      (if corner.x == 100 { 100 } else { 320 }, if corner.y == 400 { 400 } else { 640 })
  }

  story.keyframes[0].rest = 108
  story.keyframes[0].easing = :steady
  story
}

// Earlier versions of the page saved this. Its top is a half circle that would peak at (450, -150).
pub fn flattened_story() -> Story {
  var dome = polygon([(200, 100), (700, 100), (700, 600), (200, 600)])
  dome.corners[0].bend = 1000
  story_of([[dome], []])
}

// The most icons, outlines and corners that a story can have, with every edge bent.
pub fn largest_story() -> Story {
  story_of(
    List.filled_by(
      8,
      icon => List.filled_by(12, i => flower(120 + i % 4 * 240, 160 + i / 4 * 320, icon + i)),
    )
  )
}

fn flower(x: Int, y: Int, seed: Int) -> Outline {
  corners = List.filled_by(60, i => {
    (angle, radius) = (math.tau * F64(i) / 60.0, F64(70 + (i * (seed + 3) * 7) % 40))
    at = on_board(F64(x) + radius * angle.cos(), F64(y) + radius * angle.sin())
    Corner { x: at.x, y: at.y, bend: 200 }
  })

  Outline { corners }
}
