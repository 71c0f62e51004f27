// The timeline along the bottom of the page.
import icons { Icon }
import ./art { Thumbnail }
import ./editor
import ./player
import ./rules/picture
import ./rules/timing { clock_time, frames_per_second }
import ./studio

// The track shows whole seconds, with some room to spare after the end.
live seconds_shown = studio.story.length() / frames_per_second + 1
live frames_shown = @seconds_shown * frames_per_second

fn percent(frames: Int) -> F64 { (F64(frames) * 100.0 / F64(@frames_shown)).round_to(3) }

pub view Timeline() {
  <section class="timeline" aria-label="Timeline">
    <Transport/>
    <div class="track">
      <Ruler/>
      <div class="lane">
        for step in 0..studio.story.step_count() { <MeltBar step={step}/> }
        for index in 0..studio.story.keyframes.size { <KeyframeChip index={index}/> }
      </div>
      <div class="playhead" style.left="{percent(player.frame)}%"></div>
    </div>
  </section>
}

view Transport() {
  <div class="transport">
    <div class="buttons">
      <button
        class="ghost icon"
        aria-label="Previous frame"
        on.click={player.seek(player.frame - 1)}
      >
        <Icon name={icons.chevron_left}/>
      </button>
      <button
        class="play icon"
        aria-label={if player.is_playing { "Pause" } else { "Play" }}
        on.click={player.toggle()}
      >
        if player.is_playing { <Icon name={icons.pause}/> } else { <Icon name={icons.play}/> }
      </button>
      <button class="ghost icon" aria-label="Next frame" on.click={player.seek(player.frame + 1)}>
        <Icon name={icons.chevron_right}/>
      </button>
    </div>
    <p class="clock">"{clock_time(player.frame)} · frame {player.frame}"</p>
  </div>
}

view Ruler() {
  <div class="ruler">
    for second in 0..=@seconds_shown by @seconds_shown / 12 + 1 {
      <span style.left="{percent(second * frames_per_second)}%">"{second}s"</span>
    }
    for twist in studio.film.twists key twist.first {
      <div
        class="twist"
        style.left="{percent(twist.first)}%"
        style.width="{percent(twist.last - twist.first)}%"
      ></div>
    }
    <div class="scrubber" style.width="{percent(studio.story.length())}%">
      <input
        type="range"
        aria-label="Playhead"
        aria-valuetext={clock_time(player.frame)}
        min="0"
        max={studio.story.length()}
        value={player.frame}
        on.input={player.seek(value)}
      />
    </div>
  </div>
}

// The stretch of time in which one icon melts into the next.
view MeltBar(step: Size) {
  start = studio.story.melts_at(step)
  end = studio.story.keyframes[step + 1].frame

  <button
    class="melt plain"
    aria-label={studio.film.step_name(step)}
    aria-current={player.phase.step == step}
    style.left="{percent(start)}%"
    style.width="{percent(end - start)}%"
    on.click={editor.inspect(studio.story.middle_of(step))}
  >
    "melts for {clock_time(end - start)}"
  </button>
}

view KeyframeChip(index: Size) {
  keyframe = studio.story.keyframes.get(index) else return

  <button
    class="keyframe plain"
    aria-label="{keyframe.icon.name} at {clock_time(keyframe.frame)}"
    style.left="{percent(keyframe.frame)}%"
    aria-current={editor.screen == :draw and editor.index == index}
    on.click={editor.open_icon(index)}
  >
    <Thumbnail fills={picture.of_icon(keyframe.icon)}/>
    <span>{keyframe.icon.name}</span>
  </button>
}
