// What it means for a picture to be an icon. It's said of the paths' text, since that's what a
// browser or an app is given.
import ./geometry { Point }
import ./icon { Icon }
import ./matching { is_step }
import ./path_data { points_in }
import ./picture { Fill }
import ./ring { Ring }

// Every outline is there once, in its own color and from the back to the front. Any other path is a
// single point, which can't be seen.
pub spec fn shows(fills: [Fill], icon: Icon) -> Bool {
  any sources: List<Size?> { shows_from(fills, icon, sources) }
}

// `sources` says which outline each fill is.
pub spec fn shows_from(fills: [Fill], icon: Icon, sources: [Size?]) -> Bool {
  sources.size == fills.size
    and (every i in 0..icon.outlines.size { sources.has(i) })
    and (every k, fill in fills { is_outline(fill, icon, sources[k]) })
    and every later in 0..sources.size {
      every earlier in 0..later { can_follow(icon, sources[earlier], sources[later]) }
    }
}

pub spec fn is_outline(fill: Fill, icon: Icon, source: Size?) -> Bool {
  index = source else return is_a_point(fill.path)
  outline = icon.outlines.get(index) else return false
  draws(fill.path, outline.trace().ring) and fill.color == icon.color.in_tone(outline.tone)
}

spec fn can_follow(icon: Icon, earlier: Size?, later: Size?) -> Bool {
  (some(i), some(j)) = (earlier, later) else return true
  back = icon.outlines.get(i) else return false
  front = icon.outlines.get(j) else return false
  i != j and Int(back.tone) <= Int(front.tone)
}

pub spec fn is_a_point(path: [u8]) -> Bool {
  points = points_in(path)
  points.size > 0 and every point in points { point is not none and point == points[0] }
}

// The path is exactly the ring, though it may begin anywhere and have more points along the edges.
pub spec fn draws(path: [u8], ring: Ring) -> Bool {
  any places: List<Int> { draws_through(path, ring, places) }
}

// `places` says how far round the ring each of the path's points is, in hundredths of an edge.
pub spec fn draws_through(path: [u8], ring: Ring, places: [Int]) -> Bool {
  first = places.first() else return false
  points_in(path).size == places.size
    and (every i, place in places { is_at(points_in(path)[i], ring, place) })
    and (every i in 1..places.size { is_step(places[i - 1], places[i]) })
    and is_step(places[places.size - 1], first + 100 * ring.points.size)
}

pub spec fn is_at(point: (Int, Int)?, ring: Ring, place: Int) -> Bool {
  laps = ring.points + ring.points + ring.points
  start = laps.get(place / 100) else return false
  end = laps.get(place / 100 + 1) else return false
  part = place % 100
  place >= 0
    and point
      == some((start.x * (100 - part) + end.x * part, start.y * (100 - part) + end.y * part))
}

// One point of the first path is on this corner, and the same point of the second is on that one.
pub spec fn carries(from: [u8], to: [u8], start: Point, end: Point) -> Bool {
  any i, point in points_in(from) {
    point == some((start.x * 100, start.y * 100))
      and points_in(to).get(i) == some(some((end.x * 100, end.y * 100)))
  }
}

// The first path is this outline, and the second is a single point.
pub spec fn vanishes(whole: [u8], gone: [u8], icon: Icon, index: Size) -> Bool {
  outline = icon.outlines.get(index) else return false
  draws(whole, outline.trace().ring) and is_a_point(gone)
}
