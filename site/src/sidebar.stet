// The column beside the boards.
import ./art { Fills }
import ./player
import ./rules/geometry { board_size }
import ./rules/matching { complete }
import ./rules/picture
import ./rules/story { longest_rest }
import ./rules/timing { Easing, frames_in, seconds }
import ./studio

// The animation as a customer would see it, at the size that they would.
pub view Preview() {
  phase = player.phase
  color = studio.film.color_at(phase)
  index = studio.story.nearest_icon(player.frame)

  <section
    class="preview"
    aria-label="Preview in an app"
    style.color="rgb({color.red} {color.green} {color.blue})"
  >
    <svg viewBox="0 0 {board_size} {board_size}" aria-hidden="true">
      <Fills fills={picture.of_frame(studio.film, phase)}/>
    </svg>
    <div>
      <small>"Your order · {index + 1} of {studio.story.keyframes.size}"</small>
      <strong>{studio.story.keyframes[index].icon.name}</strong>
      <div class="stages">
        for stage in 0..studio.story.keyframes.size {
          filled = ((phase.step + 1 - stage) * complete + phase.progress).clamp(0, complete)
          <span><span style.width="{filled * 100 / complete}%"></span></span>
        }
      </div>
    </div>
  </section>
}

// How long an icon stays still, and how it then gets under way.
pub view Timing(index: Size) {
  fn set_rest(time: F64) {
    rest = frames_in(time).clamp(0, longest_rest)
    studio.change(story => story.keyframes[index].rest = rest)
  }

  keyframe = studio.story.keyframes.get(index) else return

  <section>
    <h2>"Timing of {keyframe.icon.name}"</h2>
    <div class="fields">
      <label>
        "Rests (s)"
        <input
          type="number"
          key={index}
          step="any"
          value={seconds(keyframe.rest).round_to(2)}
          on.change={set_rest(value)}
        />
      </label>
      if index < studio.story.step_count() {
        <label>
          "Easing"
          <select
            value={keyframe.easing}
            on.change={studio.change(story => story.keyframes[index].easing = value)}
          >
            for easing in Easing.all { <option value={easing.name}>{easing.label}</option> }
          </select>
        </label>
      }
    </div>
  </section>
}
