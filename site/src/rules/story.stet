// The document: icons along a timeline. This is what's saved, and what Undo brings back.
import json { Json }
import ./icon { Icon, blank }
import ./library { Starter }
import ./matching { Progress, complete }
import ./timing { Easing, Frame, last_frame }

pub const max_keyframes = 8
pub const longest_rest = 300

// Keyframes are put on tenths of a second, and at least this many frames apart.
pub const tick = 6
pub const least_gap = 3 * tick

const usual_gap = 120

pub type Rest = Int where 0 <= it <= longest_rest

// The icon stays still for `rest` frames, and then melts into the next with this `easing`.
pub data Keyframe is Json { icon: Icon, frame: Frame, rest: Rest = 36, easing: Easing = :smooth }

pub data Story is Json { keyframes: List<Keyframe> }
  where 2 <= keyframes.size <= max_keyframes and are_spaced(keyframes)

fn are_spaced(keyframes: [Keyframe]) -> Bool {
  every later in 0..keyframes.size {
    every earlier in 0..later {
      keyframes[earlier].frame + least_gap <= keyframes[later].frame
    }
  }
}

// A *step* is the change from one keyframe to the next, and has the index of the first.
pub data Phase { step: Size, progress: Progress }

// A keyframe has gone from one index to another, past any that were between.
pub data Reorder { from: Size, to: Size }

// The new index of the keyframe that had this one.
pub fn Reorder.place_of(self, index: Size) -> Size {
  if index == @from {
    @to
  } else if @from < index <= @to {
    index - 1
  } else if @to <= index < @from {
    index + 1
  } else {
    index
  }
}

// The step that now starts with the earlier of this one's two icons.
pub fn Reorder.step_of(self, step: Size) -> Size { min(@place_of(step), @place_of(step + 1)) }

pub fn Story.of(icons: [Icon]) -> Story {
  Story {
    keyframes: List.filled_by(icons.size, i => Keyframe { icon: icons[i], frame: i * usual_gap }),
  }
}

pub fn Story.sample() -> Story {
  Story.of([Starter.bowl.icon(), Starter.scooter.icon(), Starter.house.icon()])
}

pub fn Story.blank() -> Story { Story.of([blank(1), blank(2)]) }

pub fn Story.step_count(self) -> Size { @keyframes.size - 1 }

// The last frame, which is when the last icon has had its rest.
pub fn Story.length(self) -> Int {
  last = @keyframes[@keyframes.size - 1]
  last.frame + last.rest
}

// The frame at which a step's first icon starts to melt. A rest is cut short if there's no room.
pub fn Story.melts_at(self, step: Size) -> Int {
  min(@keyframes[step].frame + @keyframes[step].rest, @keyframes[step + 1].frame - 2 * tick)
}

// Whether an icon should be standing still: from its own keyframe until it melts. The first waits
// from the very start, and the last stays until the very end.
pub spec fn Story.is_resting(self, index: Int, frame: Int) -> Bool {
  keyframe = @keyframes.get(index) else return false
  has_arrived = index == 0 or keyframe.frame <= frame
  next = @keyframes.get(index + 1) else return has_arrived
  has_arrived and frame <= keyframe.frame + keyframe.rest and frame <= next.frame - 2 * tick
}

pub fn Story.phase_at(self, frame: Int) -> Phase {
  claim result.step < @step_count()
  claim every index in 0..@step_count() {
    if @keyframes[index].frame <= frame < @keyframes[index + 1].frame { result.step == index }
  }

  // While it rests, an icon hasn't begun to change. The last one has finished arriving.
  claim every index, keyframe in @keyframes {
    if keyframe.frame == frame or @is_resting(index, frame) {
      if index < @step_count() {
        result == Phase { step: index, progress: 0 }
      } else {
        result == Phase { step: index - 1, progress: complete }
      }
    }
  }

  step = @keyframes[..@step_count()].find_last_where(it => it.frame <= frame) else 0
  (start, end) = (@melts_at(step), @keyframes[step + 1].frame)
  Phase { step, progress: @keyframes[step].easing.progress(frame - start, end - start) }
}

// The last stage that goes by before the next frame is shown.
pub fn Story.last_stage_in(self, frame: Int) -> Progress {
  (now, next) = (@phase_at(frame), @phase_at(frame + 1))
  if next.step == now.step { max(now.progress, next.progress - 1) } else { complete }
}

// Each stage that's still to come at frame `start` goes by in some frame of its step.
pub proof fn passes_every_stage(story: Story, step: Size, stage: Progress, start: Int) {
  require step < story.step_count()
  require 0 <= start <= story.keyframes[step + 1].frame
  require story.phase_at(start).step == step and story.phase_at(start).progress <= stage

  claim any frame in 0..story.length() + 1 {
    story.phase_at(frame).step == step
      and story.phase_at(frame).progress <= stage <= story.last_stage_in(frame)
  }

  decreases last_frame - start

  if story.last_stage_in(start) < stage { passes_every_stage(story, step, stage, start + 1) }
}

// The frame that's halfway through a step's melting.
pub fn Story.middle_of(self, step: Size) -> Int {
  (@melts_at(step) + @keyframes[step + 1].frame) / 2
}

// The index of the keyframe whose icon is the most like what's showing at this frame.
pub fn Story.nearest_icon(self, frame: Int) -> Size {
  phase = @phase_at(frame)
  if phase.progress > complete / 2 { phase.step + 1 } else { phase.step }
}

pub fn Story.can_add(self) -> Bool { @keyframes.size < max_keyframes }

pub fn Story.can_remove(self) -> Bool { @keyframes.size > 2 }

// Adds an icon after the others, or as late as there's room, and returns its index.
pub fn Story.add(edit self, icon: Icon) -> Size {
  require @can_add()

  wanted = @keyframes[@keyframes.size - 1].frame + usual_gap
  @put(@keyframes, Keyframe { icon, frame: 0 }, wanted)
}

// allow(slow-guard): There are at most eight keyframes.
pub fn Story.remove(edit self, index: Size) {
  require @can_remove()

  @keyframes = @without(index)
}

// Moves a keyframe as near to a frame as there's room, even past others, and returns its new index.
pub fn Story.move(edit self, index: Size, wanted: Int) -> Size {
  claim every i, keyframe in old @keyframes {
    frame = if i == index { old @landing(index, wanted) } else { keyframe.frame }
    @keyframes[Reorder { from: index, to: result }.place_of(i)] == Keyframe { ..keyframe, frame }
  }

  @put(@without(index), @keyframes[index], wanted)
}

// Where `move` would put the keyframe.
pub fn Story.landing(self, index: Size, wanted: Int) -> Frame {
  free_frame(@without(index), wanted)
}

fn Story.without(self, index: Size) -> List<Keyframe> {
  @keyframes[..index] + @keyframes[index + 1..]
}

// allow(slow-guard): There are at most eight keyframes.
fn Story.put(edit self, take others: List<Keyframe>, take keyframe: Keyframe, wanted: Int) -> Size {
  keyframe.frame = free_frame(others, wanted)
  index = others.count(it => it.frame < keyframe.frame)
  others.insert(index, keyframe)
  @keyframes = others
  index
}

fn free_frame(others: [Keyframe], wanted: Int) -> Frame {
  List
      .filled_by(last_frame / tick + 1, i => i * tick)
      .filter(frame => others.all(it => (it.frame - frame).abs() >= least_gap))
      .min_by(frame => (frame - wanted.clamp(0, last_frame)).abs())
    else panic("so few keyframes can't fill the timeline")
}
