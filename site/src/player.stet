// The playhead.
import ./rules/timing { frames_per_second }
import ./studio

// The page opens partway through a morph, so that even a still shows what it's for.
var wanted_frame = (studio.story.melts_at(0) + 2 * studio.story.keyframes[1].frame) / 3
pub var is_playing = false

// An edit may have made the story too short for the frame that was asked for.
pub live frame = min(@wanted_frame, studio.story.length())
pub live phase = studio.story.phase_at(@frame)

pub fn seek(to: Int) {
  @is_playing = false
  @wanted_frame = to.clamp(0, studio.story.length())
}

pub fn pause() { @is_playing = false }

pub fn toggle() { @is_playing = not @is_playing }

task play {
  run while @is_playing

  var last_time = await Window.next_frame(), frames_due = 0.0
  loop {
    time = await Window.next_frame()

    // A hidden tab gets no frames, so a long gap is a pause and not a reason to skip ahead.
    frames_due += min(time - last_time, 100.0) * F64(frames_per_second) / 1000.0
    last_time = time
    whole_frames = frames_due.round()
    frames_due -= whole_frames
    @wanted_frame = (@frame + whole_frames.to_int_clamped()) % (studio.story.length() + 1)
  }
}
