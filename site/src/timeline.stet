// The timeline along the bottom of the page.
import icons { Icon }
import ./art { Thumbnail }
import ./commands
import ./editor
import ./keyframes { AddMenu }
import ./player
import ./rules/picture
import ./rules/story { Story, tick }
import ./rules/timing { clock_time, frames_per_second }
import ./studio
import ./typing

// A keyframe that's held, in the story as it was then. `pixels` is how far it has been dragged.
data Drag { story: Story, index: Size, pointer: Int, pixels: F64 = 0.0, frame: Int? = none }

var last_drag: Drag? = none

// Undo, or another tab, may change the story under a drag, which ends it.
live drag: Drag? = if @last_drag is some(last) and last.story == studio.story { last } else { none }

// The track shows whole seconds, with some room to spare after the end.
live seconds_shown = studio.story.length() / frames_per_second + 1
live frames_shown = @seconds_shown * frames_per_second

fn percent(frames: Int) -> F64 { (F64(frames) * 100.0 / F64(@frames_shown)).round_to(3) }

fn grab(index: Size, event: PointerEvent) {
  typing.leave_for("keyframe-{index}", event)
  if event.button == 0 {
    @last_drag = Drag { story: studio.story, index, pointer: event.id }
  }
}

// A press isn't a drag until it has gone a few pixels.
fn pull(event: PointerEvent) {
  if @drag is none { return }
  if edit @last_drag is some(held) and held.pointer == event.id {
    held.pixels += event.dx
    if held.frame is none and held.pixels.abs() < 4.0 { return }
    frames = (held.pixels * F64(@frames_shown) / max(event.width, 1.0)).round().to_int_clamped()
    held.frame = typing.landing(held.index, held.story.keyframes[held.index].frame + frames)
  }
}

fn let_go() {
  held = @drag
  @last_drag = none
  if held is some(moved) and moved.frame is some(frame) { commands.move_icon(moved.index, frame) }
}

pub fn cancel_drag() { @last_drag = none }

pub view Timeline() {
  <section class="timeline" aria-label="Timeline">
    <Transport/>
    <div class="track" on.pointerdown={typing.hold()}>
      <Ruler/>
      <div class="lane" on.pointermove={pull(event)} on.pointercancel={cancel_drag()}>
        for step in 0..studio.story.step_count() { <MeltBar step={step}/> }
        for index in 0..studio.story.keyframes.size { <KeyframeChip index={index}/> }
      </div>
      <div class="playhead" style.left="{percent(player.frame)}%"></div>
    </div>
    <AddMenu/>
  </section>
}

view Transport() {
  <div class="transport">
    <div class="buttons">
      <button
        class="ghost icon"
        aria-label="Previous frame"
        on.click={player.seek(player.frame - 1)}
      >
        <Icon name={icons.chevron_left}/>
      </button>
      <button
        class="play icon"
        aria-label={if player.is_playing { "Pause" } else { "Play" }}
        on.click={player.toggle()}
      >
        if player.is_playing { <Icon name={icons.pause}/> } else { <Icon name={icons.play}/> }
      </button>
      <button class="ghost icon" aria-label="Next frame" on.click={player.seek(player.frame + 1)}>
        <Icon name={icons.chevron_right}/>
      </button>
    </div>
    <p class="clock">"{clock_time(player.frame)} · frame {player.frame}"</p>
  </div>
}

view Ruler() {
  <div class="ruler">
    for second in 0..=@seconds_shown by @seconds_shown / 12 + 1 {
      <span style.left="{percent(second * frames_per_second)}%">"{second}s"</span>
    }
    for twist in studio.film.twists key twist.first {
      <div
        class="twist"
        style.left="{percent(twist.first)}%"
        style.width="{percent(twist.last - twist.first)}%"
      ></div>
    }
    <div class="scrubber" style.width="{percent(studio.story.length())}%">
      <input
        id="playhead"
        type="range"
        aria-label="Playhead"
        aria-valuetext={clock_time(player.frame)}
        min="0"
        max={studio.story.length()}
        value={player.frame}
        on.input={player.seek(value)}
        on.pointerdown={typing.leave_for("playhead", event)}
        on.pointerup={commands.stay_on_frame()}
        on.keydown.space.prevent={player.toggle()}
      />
    </div>
  </div>
}

// The stretch of time in which one icon melts into the next.
view MeltBar(step: Size) {
  start = studio.story.melts_at(step)
  end = studio.story.keyframes[step + 1].frame

  <button
    class="melt plain"
    aria-label={studio.film.step_name(step)}
    aria-current={player.phase.step == step}
    style.left="{percent(start)}%"
    style.width="{percent(end - start)}%"
    on.click={commands.go_to_step(step, it => studio.story.middle_of(it))}
  >
    <span class="wide-only">"melts for "</span>{clock_time(end - start)}
  </button>
}

view KeyframeChip(index: Size) {
  // The click that ends a drag isn't a choice of this chip, which may be another icon's by then.
  var was_dragged = false

  fn nudge(frames: Int) {
    commands.move_icon(index, studio.story.keyframes[index].frame + frames)
    Window.focus("keyframe-{editor.index}")
  }

  fn open() {
    commands.open_icon(index)
    if editor.index != index { Window.focus("keyframe-{editor.index}") }
  }

  keyframe = studio.story.keyframes.get(index) else return
  dragged_to = if @drag is some(held) and held.index == index { held.frame } else { none }

  // An element only keeps the pointer through a drag if it has an `on.pointermove`, even an empty
  // one. The moves themselves bubble up to the lane.
  <button
    id="keyframe-{index}"
    class="keyframe plain"
    aria-label="{keyframe.icon.name} at {clock_time(keyframe.frame)}"
    aria-current={editor.screen == :draw and editor.index == index}
    style.left="{percent(min(dragged_to else keyframe.frame, @frames_shown))}%"
    on.pointerdown={grab(index, event)}
    on.pointermove={}
    on.pointerup={
      @was_dragged = dragged_to is not none
      let_go()
    }
    on.click={if not (@was_dragged and event.click_count > 0) { open() }}
    on.dblclick={editor.show(:draw)}
    on.keydown.left={nudge(-tick)}
    on.keydown.right={nudge(tick)}
  >
    <Thumbnail fills={picture.of_icon(keyframe.icon)}/>
    <span>
      if dragged_to is some(frame) { {clock_time(frame)} } else { {keyframe.icon.name} }
    </span>
  </button>
}
