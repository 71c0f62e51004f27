// The column beside the boards.
import icons { Icon }
import ./art { Fills }
import ./commands
import ./editor
import ./player
import ./rules/film { Twist }
import ./rules/geometry { board_size }
import ./rules/matching { complete }
import ./rules/picture
import ./rules/story { longest_rest }
import ./rules/timing { Easing, frames_in, seconds }
import ./studio
import ./typing

// The animation as a customer would see it, at the size that they would.
pub view Preview() {
  phase = player.phase
  color = studio.film.color_at(phase)
  index = studio.story.nearest_icon(player.frame)

  <section class="preview" aria-label="Preview in an app" style.color="{color.for_style()}">
    <svg viewBox="0 0 {board_size} {board_size}" aria-hidden="true">
      <Fills fills={picture.of_frame(studio.film, player.frame)}/>
    </svg>
    <div>
      <small>"Your order · {index + 1} of {studio.story.keyframes.size}"</small>
      <strong>{studio.story.keyframes[index].icon.name}</strong>
      <div class="stages">
        for stage in 0..studio.story.keyframes.size {
          filled = ((phase.step + 1 - stage) * complete + phase.progress).clamp(0, complete)
          <span><span style.width="{filled * 100 / complete}%"></span></span>
        }
      </div>
    </div>
  </section>
}

pub view Twists() {
  twists = studio.film.twists

  <section>
    <h2>"Crossings"</h2>
    if twists.is_empty() {
      <p class="all-clear">
        <Icon name={icons.circle_check}/>
        "No outline crosses itself in any of the {studio.story.length() + 1} frames."
      </p>
    } else {
      // An entry that changes a twist's frames mustn't replace the button that's being pressed.
      for i, twist in twists key i { <TwistButton twist={twist}/> }
      <TwistAdvice/>
    }
  </section>
}

view TwistAdvice() {
  to_mend = studio.film.icons_to_mend()

  for index in to_mend {
    <small class="advice muted">
      "{studio.story.keyframes[index].icon.name} has an outline that's drawn crossing itself. "
      "Mend the drawing on the Draw screen."
    </small>
  }
  if studio.film.could_pins_help() {
    <small class="advice muted">
      "To untangle {if to_mend.is_empty() { "one" } else { "any other" }}, "
      "pin two corners beside it that belong together, or remove a pin that pulls it round."
    </small>
  }
}

view TwistButton(twist: Twist) {
  <button
    class="twist plain"
    aria-current={twist.first <= player.frame <= twist.last}
    on.click={editor.inspect((twist.first + twist.last) / 2)}
  >
    <Icon name={icons.triangle_alert}/>
    <span>
      <strong>{studio.film.step_name(twist.step)}</strong>
      " "
      <small>
        if twist.first == twist.last {
          "Frame {twist.first}"
        } else {
          "Frames {twist.first} to {twist.last}"
        }
      </small>
    </span>
  </button>
}

// How long an icon stays still, and how it then gets under way.
pub view Timing(index: Size) {
  keyframe = studio.story.keyframes.get(index) else return
  typed = typing.keyframe_at(index) else return

  <section>
    <h2>"Timing of {keyframe.icon.name}"</h2>
    // Playing on would hand a field that's in use to the next icon.
    <div class="fields" on.focusin={player.pause()}>
      <typing.Field label="At (s)" index={index}>
        // Shift+Tab leads back into the step, so a time that replaces that has to go in first.
        <input
          id="time"
          type="number"
          step="any"
          value={seconds(typed.frame).round_to(2)}
          on.keydown={
            if event.key == "Tab" and event.shift and typing.has_begun {
              Window.report_change("time")
            }
          }
          on.change={typing.submit(index, :frame(frames_in(value)))}
        />
      </typing.Field>
      <typing.Field label="Rests (s)" index={index}>
        <input
          type="number"
          step="any"
          value={seconds(typed.rest).round_to(2)}
          on.change={typing.submit(index, :rest(frames_in(value).clamp(0, longest_rest)))}
        />
      </typing.Field>
      if index < studio.story.step_count() {
        real_rest = studio.story.melts_at(index) - keyframe.frame
        if real_rest < keyframe.rest {
          <small class="cut-short whole-row muted" role="status">
            "It rests for {seconds(real_rest).round_to(2)} s, to leave time to melt."
          </small>
        }
        <label class="whole-row">
          "Easing"
          <select
            value={keyframe.easing}
            on.change={commands.change(story => story.keyframes[index].easing = value)}
          >
            for easing in Easing.all { <option value={easing.name}>{easing.label}</option> }
          </select>
        </label>
      }
    </div>
  </section>
}
