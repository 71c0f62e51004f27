// Turns an SVG file into an icon, or fails with the Refusal.
import ../icon { Icon, max_outlines, white }
import ../outline { Outline }
import ./contour { contour_of, float_error }
import ./document { Document, document_of }
import ./fitting { outline_for, stands_for }
import ./refusal { Refusal, largest_file }
import ./tones { Piece, toning_of }

// This much of a file's color can be left white without a word, in square units.
const most_whitened = 400.0

// `hidden` is how many outlines the file shows that the icon doesn't. `whitened` is the area that
// the file shows in color and the icon leaves white.
pub data Drawing { icon: Icon, hidden: Size, whitened: F64 }

pub fn Drawing.loses_color(self) -> Bool { @whitened > most_whitened + float_error }

pub fn drawing_of(file_name: Str, bytes: [u8]) -> Drawing {
  if bytes.size > largest_file { fail Refusal.too_large }

  // All that's read is ASCII, so a title or a comment may be in another encoding.
  document = document_of(bytes.utf8_lossy().trim_prefix("\u{feff}"))
  drawing_from(name_of(file_name), document, pieces_of(document))
}

// An icon needs a name, so a file that's just called ".svg" keeps that.
fn name_of(file_name: Str) -> Str {
  if not file_name.bytes.ends_with_no_case_ascii(".svg") { return file_name.trim() }
  stem = file_name.cut_last('.').0.trim()
  if stem.is_empty() { file_name.trim() } else { stem }
}

// The loops that aren't skipped, from the back to the front.
fn pieces_of(document: Document) -> List<Piece> {
  var pieces = List<Piece>()
  for shape, painted in document.shapes {
    is_first = pieces.is_empty()
    for curves in painted.loops {
      contour = contour_of(curves)
      if not contour.is_negligible() { pieces.push(Piece { shape, contour }) }
      if pieces.size > max_outlines { fail Refusal.too_many_outlines }
    }

    // A white sheet that's over something else, or has holes, isn't a background.
    if is_first
        and pieces.size == 1
        and painted.color == white
        and pieces[0].contour.covers(document.view) {
      pieces.clear()
    }
  }

  pieces
}

fn drawing_from(name: Str, document: Document, pieces: [Piece]) -> Drawing {
  claim if succeeds {
    result.icon.outlines.size == pieces.size
      and every i, piece in pieces { stands_for(result.icon.outlines[i].corners, piece.contour) }
  }

  if pieces.is_empty() { fail Refusal.no_shape }
  fitted = pieces.map(it => outline_for(it.contour))
  toning = toning_of(document.shapes, pieces)
  outlines = List.filled_by(pieces.size, i => Outline { ..fitted[i], tone: toning.tones[i] })
  icon = Icon { name, color: toning.color, outlines }
  Drawing { icon, hidden: toning.hidden, whitened: toning.whitened }
}
