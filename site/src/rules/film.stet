// A story with all of its morphs worked out, and the frames in which they twist.
import ./apart { Apart, kept_apart }
import ./arcs { arcs_fit }
import ./icon { Color, Icon }
import ./matching { Progress, complete }
import ./morph { Morph, position }
import ./pinboard { pins_fit }
import ./pins { Pin, between, can_keep_pins, drawn_at }
import ./scan { is_twisted_at }
import ./story { Phase, Story, passes_every_stage }

// A run of frames in one step. In each of them, or before the next, some outline is twisted.
pub data Twist { step: Size, first: Int, last: Int }

pub type Film {
  pub readonly story: Story,
  pub readonly morphs: List<Morph>,
  pub readonly twists: List<Twist>,
}
  claim pins_fit(@story) and arcs_fit(@story) and @morphs.size == @story.step_count()
  claim every step, morph in @morphs {
    is_made_from(morph, @story.keyframes[step].icon, @story.keyframes[step + 1].icon)
  }
  // The twists cover just the frames in which the check finds one.
  claim are_reported(@twists, @story, @morphs, @story.length() + 1)

spec fn are_reported(twists: [Twist], story: Story, morphs: [Morph], frames: Int) -> Bool {
  every frame in 0..frames {
    twists.any(it => it.first <= frame <= it.last) == twists_in(story, morphs, frame)
  }
}

spec fn twists_in(story: Story, morphs: [Morph], frame: Int) -> Bool {
  phase = story.phase_at(frame)
  morph = morphs.get(phase.step) else return false
  any stage: Progress {
    phase.progress <= stage <= story.last_stage_in(frame) and has_twist(morph, stage)
  }
}

spec fn has_twist(morph: Morph, progress: Progress) -> Bool {
  any strand in morph.strands { is_twisted_at(strand.matching, progress) }
}

// The morph has both icons' outlines, and exactly the pins and the apart pairs that they share.
spec fn is_made_from(morph: Morph, from: Icon, to: Icon) -> Bool {
  morph.from == from.traces()
    and morph.to == to.traces()
    and (every pin: Pin { morph.pins.has(pin) == pin.is_between(from, to) })
    and every pair: Apart { morph.apart.has(pair) == pair.is_between(from, to) }
}

// Pinned corners meet, right where they were drawn.
pub proof fn keeps_pin(film: Film, step: Size, pin: Pin) {
  require step < film.story.step_count()

  spec first = film.story.keyframes[step].icon
  spec second = film.story.keyframes[step + 1].icon

  require pin.is_between(first, second)

  claim any strand in film.morphs[step].strands {
    strand.matching.joins(drawn_at(first, pin.from), drawn_at(second, pin.to))
  }

  morph = film.morphs[step]
  prove morph.pins.has(pin)
  prove position(morph.from, pin.from) == drawn_at(first, pin.from)
  prove position(morph.to, pin.to) == drawn_at(second, pin.to)
}

// Outlines that are kept apart are each a single point at the far end of their step. So they shrink
// and grow evenly, like any that have no partner.
pub proof fn keeps_apart(film: Film, step: Size, pair: Apart) {
  require step < film.story.step_count()
  require pair.is_between(film.story.keyframes[step].icon, film.story.keyframes[step + 1].icon)

  claim any strand in film.morphs[step].strands {
    strand.from == pair.from and strand.to is none and strand.matching.to.points.size == 1
  }

  claim any strand in film.morphs[step].strands {
    strand.to == pair.to and strand.from is none and strand.matching.from.points.size == 1
  }

  morph = film.morphs[step]
  prove morph.apart.has(pair) and pair.from < morph.from.size and pair.to < morph.to.size
  prove morph.strands[pair.from].from == pair.from and morph.strands[pair.from].to is none
}

// An export can be played at any pace, so a twist is reported whether or not a frame lands on it.
pub proof fn reports_twist(film: Film, step: Size, progress: Progress) {
  require step < film.story.step_count() and has_twist(film.morphs[step], progress)

  claim any frame in 0..film.story.length() + 1 {
    film.story.phase_at(frame).step == step and film.is_twisted_at(frame)
  }

  passes_every_stage(film.story, step, progress, film.story.keyframes[step].frame)
}

// Most edits change only a step or two, so the rest are taken from the `earlier` film.
pub fn Film.new(story: Story, earlier: read Film? = none) -> Film {
  proved require pins_fit(story) and arcs_fit(story)
  claim result.story == story

  morphs = List.filled_by(story.step_count(), step => {
    reuse_or_make(story.keyframes[step].icon, story.keyframes[step + 1].icon, earlier)
  })

  twists = find_twists(story, morphs)
  Film { story, morphs, twists }
}

fn reuse_or_make(first: Icon, second: Icon, earlier: read Film?) -> Morph {
  proved require can_keep_pins(first, second)
  claim is_made_from(result, first, second)

  (from, to) = (first.traces(), second.traces())
  (pins, apart) = (between(first, second), kept_apart(first, second))
  if earlier is some(film)
      and film.morphs.find_where(
        it => it.from == from and it.to == to and it.pins == pins and it.apart == apart
      ) is some(step) {
    return film.morphs[step]
  }

  Morph(from, to, pins, apart)
}

fn find_twists(story: Story, morphs: [Morph]) -> List<Twist> {
  proved require morphs.size == story.step_count()
  claim are_reported(result, story, morphs, story.length() + 1)

  var twists = List<Twist>()
  for frame in 0..story.length() + 1 {
    invariant every twist in twists { twist.first <= twist.last < frame }
    invariant are_reported(twists, story, morphs, frame)

    if first_twist(story, morphs, frame) is none { continue }
    step = story.phase_at(frame).step
    if twists.last() is some(twist) and twist.step == step and twist.last == frame - 1 {
      twists[twists.size - 1].last = frame
    } else {
      twists.push(Twist { step, first: frame, last: frame })
    }
  }

  twists
}

fn first_twist(story: Story, morphs: [Morph], frame: Int) -> Progress? {
  claim (result is not none) == twists_in(story, morphs, frame)

  (phase, last) = (story.phase_at(frame), story.last_stage_in(frame))
  morphs[phase.step].strands
    .filter_map(strand => strand.twisted.first_where(it => phase.progress <= it <= last))
    .min()
}

// The stage at which to show a frame's twist, which may be a little after the frame's own.
pub fn Film.twisted_stage(self, frame: Int) -> Progress? { first_twist(@story, @morphs, frame) }

pub fn Film.color_at(self, phase: Phase) -> Color {
  (from, to) = (@story.keyframes[phase.step].icon, @story.keyframes[phase.step + 1].icon)
  from.color.toward(to.color, phase.progress, complete)
}

pub fn Film.is_twisted_at(self, frame: Int) -> Bool {
  claim if 0 <= frame <= @story.length() { result == twists_in(@story, @morphs, frame) }

  @twists.any(it => it.first <= frame <= it.last)
}

// The index of each keyframe whose icon has an outline that's drawn crossing itself.
pub fn Film.icons_to_mend(self) -> List<Size> {
  List<Size>.filled_by(@story.keyframes.size, i => i).filter(index => {
    (step, stage) = if index == 0 { (0, 0) } else { (index - 1, complete) }
    @morphs[step].strands.any(it => it.twisted.has(stage))
  })
}

// Whether some outline twists on the way between two drawings of it that are sound.
pub fn Film.could_pins_help(self) -> Bool {
  @morphs.any(
    morph => morph.strands.any(it => not (it.twisted.is_empty() or it.is_drawn_twisted()))
  )
}

// Such as "Bowl → Scooter".
pub fn Film.step_name(self, step: Size) -> Text {
  "{@story.keyframes[step].icon.name} → {@story.keyframes[step + 1].icon.name}"
}
