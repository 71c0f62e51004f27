// Turns icons and frames into the paths that are shown and exported.
import ./film { Film }
import ./icon { Color, Icon }
import ./matching { Progress, magnification }
import ./morph { Morph, Strand }
import ./path_data { path_of }
import ./story { Phase }

// A filled path. A picture is a list of them, from the back to the front.
pub data Fill { path: Text, color: Color }

pub fn of_icon(icon: Icon) -> List<Fill> {
  icon.traces()
    .sorted_by(trace => Int(trace.tone))
    .map(trace => Fill { path: path_of(trace.ring.points), color: icon.color.in_tone(trace.tone) })
}

pub fn of_frame(film: Film, phase: Phase) -> List<Fill> {
  color = film.color_at(phase)
  back_to_front(film.morphs[phase.step]).map(strand => Fill {
    path: path_at(strand, phase.progress),
    color: color.in_tone(strand.tone),
  })
}

pub fn back_to_front(morph: Morph) -> List<Strand> { morph.strands.sorted_by(it => Int(it.tone)) }

pub fn path_at(strand: Strand, progress: Progress) -> Text {
  path_of(strand.matching.points_at(progress), scale: magnification)
}

// A magnified coordinate, for a mark that's drawn over a picture.
pub fn on_paper(coordinate: Int, scale: Int) -> F64 {
  (F64(coordinate) * 100.0 / F64(scale)).round() / 100.0
}
