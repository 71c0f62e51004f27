// Time is counted in whole frames, and an easing says which of a morph's stages each one shows. All
// of the stages are checked for twists, shown or not.
import json { Json }
import ./matching { Progress, complete }

pub const frames_per_second = 60
pub const last_frame = 30 * frames_per_second

pub type Frame = Int where 0 <= it <= last_frame

// `spline` is the same curve as SVG's keySplines and CSS's cubic-bezier write it.
pub table Easing | label: Str        | spline: Str {
  smooth         | "Ease in and out" | "0.3333 0 0.6667 1"
  steady         | "Steady"          | "0.3333 0.3333 0.6667 0.6667"
  ease_in        | "Ease in"         | "0.3333 0 0.6667 0.3333"
  ease_out       | "Ease out"        | "0.3333 0.6667 0.6667 1"
}

Easing is Json

// How far a morph that takes `span` frames has got after `elapsed` of them.
pub fn Easing.progress(self, elapsed: Int, span: Int) -> Progress {
  claim if elapsed <= 0 { result == 0 }
  claim if elapsed > 0 and elapsed >= span { result == complete }

  if elapsed <= 0 { return 0 }
  if elapsed >= span { return complete }
  t = F64(elapsed) / F64(span)
  eased = match self {
    :smooth => t * t * (3.0 - 2.0 * t)
    :steady => t
    :ease_in => t * t
    :ease_out => t * (2.0 - t)
  }

  (eased * F64(complete)).round().to_int_clamped(0, complete)
}

pub fn seconds(frames: Int) -> F64 { F64(frames) / F64(frames_per_second) }

pub fn frames_in(time: F64) -> Int { (time * F64(frames_per_second)).round().to_int_clamped() }

// Such as "1.25 s".
pub fn clock_time(frames: Int) -> Text { "{seconds(frames).to_fixed(2)} s" }
