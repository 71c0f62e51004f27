// Turns icons and frames into the paths that are shown and exported.
import ./film { Film }
import ./geometry { Point }
import ./icon { Color, Icon }
import ./matching { Progress, magnification }
import ./morph { Morph, Strand }
import ./story { Phase }

// A filled path. A picture is a list of them, from the back to the front.
pub data Fill { path: Text, color: Color }

pub fn of_icon(icon: Icon) -> List<Fill> {
  icon.traces()
    .sorted_by(trace => Int(trace.tone))
    .map(trace => Fill { path: path_of(trace.ring.points), color: icon.color.in_tone(trace.tone) })
}

pub fn of_frame(film: Film, phase: Phase) -> List<Fill> {
  color = film.color_at(phase)
  back_to_front(film.morphs[phase.step]).map(strand => Fill {
    path: path_at(strand, phase.progress),
    color: color.in_tone(strand.tone),
  })
}

pub fn back_to_front(morph: Morph) -> List<Strand> { morph.strands.sorted_by(it => Int(it.tone)) }

pub fn path_at(strand: Strand, progress: Progress) -> Text {
  path_of(strand.matching.points_at(progress), scale: magnification)
}

// SVG's path data for points that have been magnified `scale` times.
pub fn path_of(points: [Point], scale: Int = 1) -> Text {
  "M{points.map(it => "{on_paper(it.x, scale)} {on_paper(it.y, scale)}").join("L")}Z"
}

// Two decimals are enough to write each end of a morph exactly.
pub fn on_paper(coordinate: Int, scale: Int) -> F64 {
  (F64(coordinate) * 100.0 / F64(scale)).round() / 100.0
}
