// Turns icons and frames into the paths that are shown and exported.
import ./apart { Apart }
import ./film { Film, keeps_apart, keeps_pin }
import ./geometry { Point }
import ./icon { Color, Icon }
import ./depiction {
  carries, draws, draws_through, is_a_point, is_outline, shows, shows_from, vanishes,
}
import ./matching { Matching, Progress, complete, magnification }
import ./morph { Morph, Strand, is_end }
import ./path_data { path_of, points_in }
import ./pins { Pin, drawn_at }
import ./ring { Ring, grain }
import ./story { Phase }

part proofs/picture

// A filled path. A picture is a list of them, from the back to the front.
pub data Fill { path: Text, color: Color }

pub fn of_icon(icon: Icon) -> List<Fill> {
  claim shows(result, icon)

  order =
    List<Size>.filled_by(icon.outlines.size, i => i).sorted_by(i => Int(icon.outlines[i].tone))
  fills = order.map(i => fill_of(icon, i))
  prove shows_from(fills, icon, order.map(i => some(i)))
  fills
}

fn fill_of(icon: Icon, index: Size) -> Fill {
  claim is_outline(result, icon, index)

  trace = icon.outlines[index].trace()
  path = path_of(trace.ring.points)
  prove draws_through(path, trace.ring, range_list(0, trace.ring.points.size).map(i => i * grain))
  Fill { path, color: icon.color.in_tone(trace.tone) }
}

pub fn of_frame(film: Film, frame: Int) -> List<Fill> {
  // Each icon keeps its drawn shape at its own keyframe, and for as long as it rests.
  claim every index, keyframe in film.story.keyframes {
    if keyframe.frame == frame or film.story.is_resting(index, frame) {
      shows(result, keyframe.icon)
    }
  }

  // In every frame, each outline has all of its points, as far along as the timeline says.
  spec phase = film.story.phase_at(frame)
  spec painted = back_to_front(film.morphs[phase.step])
  claim result.size == painted.size
  claim every k, strand in painted { spells(result[k].path, strand.matching, phase.progress) }

  of_phase(film, film.story.phase_at(frame))
}

pub fn of_phase(film: Film, phase: Phase) -> List<Fill> {
  require phase.step < film.story.step_count()
  spec first = film.story.keyframes[phase.step].icon
  spec second = film.story.keyframes[phase.step + 1].icon
  spec painted = back_to_front(film.morphs[phase.step])
  claim result.size == painted.size
  claim every k, strand in painted { spells(result[k].path, strand.matching, phase.progress) }
  claim if phase.progress == 0 { shows(result, first) }
  claim if phase.progress == complete { shows(result, second) }
  claim every k, strand in painted {
    (if phase.progress == 0 { draws(result[k].path, strand.matching.from) })
      and if phase.progress == complete { draws(result[k].path, strand.matching.to) }
  }

  color = film.color_at(phase)
  strands = back_to_front(film.morphs[phase.step])
  fills = strands.map(strand => Fill {
    path: path_at(strand, phase.progress),
    color: color.in_tone(strand.tone),
  })

  prove if phase.progress == 0 { shows(fills, first) } by {
    ends_show(
      fills,
      first,
      strands,
      strands.map(it => it.from),
      strands.map(it => it.matching.from),
    )
  }

  prove if phase.progress == complete { shows(fills, second) } by {
    ends_show(fills, second, strands, strands.map(it => it.to), strands.map(it => it.matching.to))
  }

  fills
}

// One outline's two ends, for something else to blend.
pub data Journey { points: Size, from: Fill, to: Fill }

pub spec fn Journey.carries(self, pin: Pin, first: Icon, second: Icon) -> Bool {
  carries(@from.path, @to.path, drawn_at(first, pin.from), drawn_at(second, pin.to))
}

// One outline shrinks to a point, and the other grows from one.
spec fn are_parted(all: [Journey], pair: Apart, first: Icon, second: Icon) -> Bool {
  (any it in all { vanishes(it.from.path, it.to.path, first, pair.from) })
    and any it in all { vanishes(it.to.path, it.from.path, second, pair.to) }
}

// From the back to the front.
pub fn journeys(film: Film, step: Size) -> List<Journey> {
  require step < film.story.step_count()
  spec first = film.story.keyframes[step].icon
  spec second = film.story.keyframes[step + 1].icon
  claim shows(result.map(it => it.from), first) and shows(result.map(it => it.to), second)
  claim every journey in result {
    points_in(journey.from.path).size == journey.points
      and points_in(journey.to.path).size == journey.points
  }

  claim every pin: Pin {
    if pin.is_between(first, second) {
      any journey in result { journey.carries(pin, first, second) }
    }
  }

  claim every pair: Apart {
    if pair.is_between(first, second) { are_parted(result, pair, first, second) }
  }

  starts = of_phase(film, Phase { step, progress: 0 })
  ends = of_phase(film, Phase { step, progress: complete })
  strands = back_to_front(film.morphs[step])
  found = List.filled_by(strands.size, i => Journey {
    points: strands[i].matching.links.size,
    from: starts[i],
    to: ends[i],
  })

  prove every pin: Pin {
    if pin.is_between(first, second) {
      any journey in found { journey.carries(pin, first, second) }
    }
  } by {
    keeps_pin(film, step, pin)
    (start, end) = (drawn_at(first, pin.from), drawn_at(second, pin.to))
    if strands.find_where(it => it.matching.joins(start, end)) is some(k) {
      joins_on_paper(strands[k].matching, found[k].from.path, found[k].to.path, start, end)
    }
  }

  prove every pair: Apart {
    if pair.is_between(first, second) { are_parted(found, pair, first, second) }
  } by {
    keeps_apart(film, step, pair)
    parts_on_paper(found, strands, pair, first, second)
  }

  found
}

fn back_to_front(morph: Morph) -> List<Strand> {
  claim every strand in result { morph.strands.has(strand) }
  claim every strand in morph.strands { result.has(strand) }
  claim every later in 0..result.size {
    every earlier in 0..later { is_behind(result[earlier], result[later]) }
  }

  morph.strands.sorted_by(it => Int(it.tone))
}

pub fn path_at(strand: Strand, progress: Progress) -> Text {
  spec matching = strand.matching
  claim spells(result, matching, progress)
  claim if progress == 0 { draws(result, matching.from) }
  claim if progress == complete { draws(result, matching.to) }

  path = path_of(strand.matching.points_at(progress), scale: magnification)
  prove if progress == 0 {
    draws_through(path, matching.from, matching.links.map(it => it.from))
  }

  prove if progress == complete {
    draws_through(path, matching.to, matching.links.map(it => it.to))
  }

  path
}

// The path has each of the matching's points, to the nearest hundredth.
pub spec fn spells(path: [u8], matching: Matching, progress: Progress) -> Bool {
  points_in(path).size == matching.links.size and every i, link in matching.links {
    (start, end) = (matching.from.at(link.from), matching.to.at(link.to))
    points_in(path)[i]
      == some((part_way(start.x, end.x, progress), part_way(start.y, end.y, progress)))
  }
}

spec fn part_way(start: Int, end: Int, progress: Progress) -> Int {
  (start * (complete - progress) + end * progress + complete / 2) / complete
}

// A magnified coordinate, for something that's drawn over a picture.
pub fn on_paper(coordinate: Int, scale: Int) -> F64 {
  (F64(coordinate) * 100.0 / F64(scale)).round() / 100.0
}
