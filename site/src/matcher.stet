// The Match screen, which shows the step under the playhead: its two icons, and what's between.
import icons { Icon }
import widgets/toasts
import ./art { Thumbnail }
import ./commands
import ./inspector { Inspector }
import ./pin_board { PinBoard }
import ./pinning
import ./player
import ./rules/apart { Apart }
import ./rules/keeping_apart { keep_apart, let_melt }
import ./rules/matching { complete }
import ./rules/morph { Strand }
import ./rules/picture { Fill, path_at }
import ./rules/story { Phase }
import ./rules/timing { clock_time }
import ./studio

const strip_length = 11

live step = player.phase.step

pub view Matcher() {
  <div class="matcher">
    <PinHint/>
    <div class="boards">
      <PinBoard side={:first}/>
      <Inspector/>
      <PinBoard side={:second}/>
    </div>
    <Filmstrip/>
    <Pairs/>
  </div>
}

view PinHint() {
  pins = pinning.morph.pins

  <div class="hint" class.refused={pinning.refusal is not none}>
    <Icon name={icons.pin}/>
    <p role="status">{advice()}</p>
    if pinning.picked_side is not none {
      <button class="small" on.click={pinning.cancel()}>"Cancel"</button>
    } else if not pins.is_empty() {
      <button class="small" on.click={pinning.unpin(pins.map(pin => pin.number))}>
        "Remove {pins.size.with_noun("pin", "pins")}"
      </button>
    }
  </div>
}

fn advice() -> Text {
  if pinning.refusal is some(refusal) { return refusal.message }
  if pinning.picked_side is some(side) {
    return "Now click the corner of {pinning.icon_on(side.other()).name} that it should meet."
  }

  start = "Click a corner of {pinning.icon_on(:first).name} and one of {pinning.icon_on(:second).name} to pin them together."
  if pinning.morph.pins.is_empty() { start } else { "{start} Click a pin to remove it." }
}

view Filmstrip() {
  <div class="filmstrip" role="group" aria-label="Frames of this step">
    for place in 0..strip_length { <Still place={place}/> }
  </div>
}

// The strip stops short of the next keyframe, since that belongs to the next step.
fn frame_in_strip(step: Size, place: Size) -> Int {
  (start, end) = (studio.story.melts_at(step), studio.story.keyframes[step + 1].frame)
  min(start + (end - start) * place / (strip_length - 1), end - 1)
}

view Still(place: Size) {
  frame = frame_in_strip(@step, place)

  <button
    class="plain"
    class.twisted={studio.film.is_twisted_at(frame)}
    aria-label="Go to {clock_time(frame)}"
    on.click={commands.go_to_step(@step, it => frame_in_strip(it, place))}
  >
    <Thumbnail fills={picture.of_frame(studio.film, frame)}/>
  </button>
}

view Pairs() {
  strands = studio.film.morphs[@step].strands

  <section aria-labelledby="pairs">
    <h2 id="pairs">"How the outlines are paired"</h2>
    if strands.is_empty() {
      <p class="muted">"Both icons are empty. Go to Draw, and give them some outlines."</p>
    }
    // The key stops a press that began in one step from landing in the next, while it's playing.
    <ul class="pairs" key={@step}>
      for i, strand in strands key i { <Row index={i} strand={strand}/> }
    </ul>
    <div class="list-end" aria-hidden="true"><span>"Scroll for more ↓"</span></div>
  </section>
}

view Row(index: Size, strand: Strand) {
  apart = pinning.morph.apart.first_where(it => strand.from == it.from or strand.to == it.to)

  <li>
    <Thumbnail fills={alone(strand, Phase { step: @step, progress: 0 })}/>
    <Icon name={icons.arrow_right}/>
    <Thumbnail fills={alone(strand, Phase { step: @step, progress: complete })}/>
    <p>
      <strong>{fate(strand)}</strong>
      " "
      <small>
        {point_count(strand)}
        if apart is not none { ", "<em>"kept apart"</em> }
      </small>
    </p>
    pair = apart else melting_pair(strand)
    if pair is some(both) {
      <button
        id="pair-{index}"
        class="small"
        aria-description={names_of(both)}
        on.click={choose(both, apart is none)}
      >
        if apart is none { "Keep apart" } else { "Let them melt" }
      </button>
    }
  </li>
}

fn melting_pair(strand: Strand) -> Apart? { Apart { from: try strand.from, to: try strand.to } }

fn names_of(pair: Apart) -> Text {
  (first, second) = (pinning.icon_on(:first).name, pinning.icon_on(:second).name)
  "{first}, outline {pair.from + 1}, and {second}, outline {pair.to + 1}"
}

fn choose(pair: Apart, is_apart: Bool) {
  player.pause()
  if is_apart {
    commands.change_step(story => keep_apart(edit story, @step, pair)) catch conflict {
      toasts.show(conflict.message, kind: :warning)
    }
  } else {
    commands.change_step(story => let_melt(edit story, @step, pair))

    // The second outline's row goes, and the first's stays in its place.
    Window.focus("pair-{pair.from}")
  }
}

// It's in the solid tone, since a white outline wouldn't show by itself.
fn alone(strand: Strand, phase: Phase) -> List<Fill> {
  [Fill { path: path_at(strand, phase.progress), color: studio.film.color_at(phase) }]
}

fn fate(strand: Strand) -> Str {
  if strand.from is none {
    "Grows in"
  } else if strand.to is none {
    "Shrinks away"
  } else {
    "Melts"
  }
}

fn point_count(strand: Strand) -> Text {
  matching = strand.matching
  if strand.from is none or strand.to is none { return "{matching.links.size} points" }
  "{matching.from.points.size} and {matching.to.points.size} points, now {matching.links.size} each"
}
