// A story with all of its morphs worked out, and every frame checked for twists.
import ./crossings { is_twisted }
import ./icon { Color, Icon }
import ./matching { Progress, complete }
import ./morph { Morph, position }
import ./pinboard { pins_fit }
import ./pins { Pin, between, can_keep_pins, drawn_at }
import ./story { Phase, Story }

// A run of frames in one step, in each of which some outline crosses itself or is inside out.
pub data Twist { step: Size, first: Int, last: Int }

// Whether a morph is twisted, at each progress that's been checked.
type Verdicts = Map<Progress, Bool>

pub type Film {
  pub readonly story: Story,
  pub readonly morphs: List<Morph>,
  pub readonly twists: List<Twist>,
  verdicts: List<Verdicts>,
}
  claim pins_fit(@story) and @morphs.size == @story.step_count()
  claim every step, morph in @morphs {
    is_made_from(morph, @story.keyframes[step].icon, @story.keyframes[step + 1].icon)
  }
  // The twists cover just the frames that the check finds, however many verdicts were reused.
  claim are_reported(@twists, @story, @morphs, @story.length() + 1)
  claim @verdicts.size == @morphs.size
  claim every step, morph in @morphs { are_true(@verdicts[step], morph) }

spec fn are_reported(twists: [Twist], story: Story, morphs: [Morph], frames: Int) -> Bool {
  every frame in 0..frames {
    Phase { step, progress } = story.phase_at(frame)
    step < morphs.size
      and twists.any(it => it.first <= frame <= it.last) == has_twist(morphs[step], progress)
  }
}

spec fn are_true(verdicts: Verdicts, morph: Morph) -> Bool {
  every progress, is_bad in verdicts { is_bad == has_twist(morph, progress) }
}

fn has_twist(morph: Morph, progress: Progress) -> Bool {
  morph.strands.any(strand => is_twisted(strand.matching.points_at(progress)))
}

// The morph has both icons' outlines, and exactly the pins that they share.
spec fn is_made_from(morph: Morph, from: Icon, to: Icon) -> Bool {
  morph.from == from.traces()
    and morph.to == to.traces()
    and every pin: Pin { morph.pins.has(pin) == pin.is_between(from, to) }
}

// Pinned corners meet, right where they were drawn.
pub proof fn keeps_pin(film: Film, step: Size, pin: Pin) {
  require step < film.story.step_count()

  spec first = film.story.keyframes[step].icon
  spec second = film.story.keyframes[step + 1].icon

  require pin.is_between(first, second)

  claim any strand in film.morphs[step].strands {
    strand.matching.joins(drawn_at(first, pin.from), drawn_at(second, pin.to))
  }

  morph = film.morphs[step]
  prove morph.pins.has(pin)
  prove position(morph.from, pin.from) == drawn_at(first, pin.from)
  prove position(morph.to, pin.to) == drawn_at(second, pin.to)
}

// An export can be played at any pace, so a twist is reported whether or not a frame lands on it.
pub proof fn reports_twist(film: Film, step: Size, progress: Progress) {
  require step < film.story.step_count() and has_twist(film.morphs[step], progress)

  claim any frame in 0..film.story.length() + 1 {
    film.story.phase_at(frame).step == step and film.is_twisted_at(frame)
  }
}

// Most edits change only a step or two, so the rest are taken from the `earlier` film.
pub fn Film.new(story: Story, earlier: read Film? = none) -> Film {
  proved require pins_fit(story)
  claim result.story == story

  var morphs = List<Morph>(), verdicts = List<Verdicts>()
  for step in 0..story.step_count() {
    (morph, known) =
      reuse_or_make(story.keyframes[step].icon, story.keyframes[step + 1].icon, earlier)
    morphs.push(morph)
    verdicts.push(known)
  }

  twists = find_twists(story, morphs, edit verdicts)
  Film { story, morphs, twists, verdicts }
}

fn reuse_or_make(first: Icon, second: Icon, earlier: read Film?) -> (Morph, Verdicts) {
  proved require can_keep_pins(first, second)
  claim is_made_from(result.0, first, second) and are_true(result.1, result.0)

  (from, to) = (first.traces(), second.traces())
  pins = between(first, second)
  if earlier is some(film)
      and film.morphs.find_where(it => it.from == from and it.to == to and it.pins == pins)
        is some(step) {
    return (film.morphs[step], film.verdicts[step])
  }

  (Morph(from, to, pins), Map())
}

fn find_twists(story: Story, morphs: [Morph], edit verdicts: List<Verdicts>) -> List<Twist> {
  proved require morphs.size == story.step_count() and verdicts.size == morphs.size
  proved require every step, morph in morphs { are_true(verdicts[step], morph) }
  claim verdicts.size == morphs.size
    and every step, morph in morphs { are_true(verdicts[step], morph) }
  claim are_reported(result, story, morphs, story.length() + 1)

  var twists = List<Twist>()
  for frame in 0..story.length() + 1 {
    invariant verdicts.size == morphs.size
      and every step, morph in morphs { are_true(verdicts[step], morph) }
    invariant every twist in twists { twist.first <= twist.last < frame }
    invariant are_reported(twists, story, morphs, frame)

    Phase { step, progress } = story.phase_at(frame)
    is_bad = verdicts[step].get(progress) else has_twist(morphs[step], progress)
    verdicts[step][progress] = is_bad
    if not is_bad { continue }
    if twists.last() is some(twist) and twist.step == step and twist.last == frame - 1 {
      twists[twists.size - 1].last = frame
    } else {
      twists.push(Twist { step, first: frame, last: frame })
    }
  }

  twists
}

pub fn Film.color_at(self, phase: Phase) -> Color {
  (from, to) = (@story.keyframes[phase.step].icon, @story.keyframes[phase.step + 1].icon)
  from.color.toward(to.color, phase.progress, complete)
}

pub fn Film.is_twisted_at(self, frame: Int) -> Bool {
  spec phase = @story.phase_at(frame)
  claim if 0 <= frame <= @story.length() {
    result == has_twist(@morphs[phase.step], phase.progress)
  }

  @twists.any(it => it.first <= frame <= it.last)
}

// Such as "Bowl → Scooter".
pub fn Film.step_name(self, step: Size) -> Text {
  "{@story.keyframes[step].icon.name} → {@story.keyframes[step + 1].icon.name}"
}
