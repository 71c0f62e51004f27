// Gives a file's loops the tones that come nearest to how the file paints them.
import math
import ../icon { Color, white }
import ../outline { Tone }
import ./contour { Contour }
import ./document { Shape }
import ./patches { Patch, levels_of, patches_of }

// An overlap that's no larger than a speck makes no difference, in square units.
const speck_area = 16.0

// A loop that's to be imported, and the index of the shape that it's part of.
pub data Piece { shape: Size, contour: Contour }

// `hidden` is how many outlines the file shows that are wholly behind other tones. `whitened` is
// the area that the file shows in color and the tones leave white, in square units.
pub data Toning { color: Color, tones: List<Tone>, hidden: Size, whitened: F64 }

data Scene { shapes: [Shape], pieces: [Piece], patches: List<Patch> }

pub fn toning_of(shapes: [Shape], pieces: [Piece]) -> Toning {
  claim result.tones.size == pieces.size

  scene = Scene { shapes, pieces, patches: patches_of(pieces.map(it => it.contour.points)) }
  all = List.filled_by(pieces.size, i => i)
  fills = pieces.map(it => shapes[it.shape].color)
  darkest = fills.min_by(it => Int(it.red) + it.green + it.blue) else panic("there's a piece")

  // If the darkest fill is white then there's no other, and it counts as black.
  holes = all.filter(i => scene.is_hole(i))
  whites = all.filter(i => holes.has(i) or (fills[i] == white and darkest != white))
  shown = all.filter(i => scene.is_shown(i, holes.has(i)))
  tones = all.map(i => {
    if whites.has(i) {
      Tone.white
    } else if shown.has(i) and whites.any(it => scene.lies_in(i, [it])) {
      :front
    } else if shapes[pieces[i].shape].is_see_through or fills[i] != darkest {
      :soft
    } else {
      :solid
    }
  })

  Toning {
    color: if darkest == white { Color { red: 0, green: 0, blue: 0 } } else { darkest },
    tones,
    hidden: shown.count(i => scene.lies_in(i, all.filter(it => Int(tones[it]) > Int(tones[i])))),
    whitened: scene.whitened_area(tones, all.filter(i => fills[i] != white or darkest == white)),
  }
}

// `colored` has the pieces of each shape that doesn't count as white.
fn Scene.whitened_area(self, tones: [Tone], colored: [Int]) -> F64 {
  if not tones.has(:white) { return 0.0 }
  loops = @pieces.map(it => it.contour.points)
  paints = colored.map(i => (@pieces_of(@pieces[i].shape), @covers_of(@pieces[i].shape)))
  math.sum_of(patches_of(loops, cuts: loops.flat_map(it => levels_of(it))), patch => {
    is_white = is_painted(patch, tones, :white) and not is_painted(patch, tones, :front)
    is_lost = is_white
      and paints.any(
        ((own, covers)) => @fills(own, patch) and not covers.any(it => @fills(it, patch))
      )
    if is_lost { patch.area } else { 0.0 }
  })
}

fn is_painted(patch: Patch, tones: [Tone], tone: Tone) -> Bool {
  any i, it in tones { it == tone and patch.is_in(i) }
}

// How much of a piece is in patches of some kind.
fn Scene.area_where(self, piece: Int, counts: fn(Patch) -> Bool) -> F64 {
  math.sum_of(@patches, it => if it.is_in(piece) and counts(it) { it.area } else { 0.0 })
}

fn Scene.area(self, piece: Int) -> F64 { @area_where(piece, _ => true) }

// Whether that much of a piece is worth noticing.
fn Scene.has_some(self, piece: Int, counts: fn(Patch) -> Bool) -> Bool {
  @area_where(piece, counts) >= min(speck_area, @area(piece) / 10.0)
}

fn Scene.lies_in(self, piece: Int, others: [Int]) -> Bool {
  not @has_some(piece, patch => not others.any(it => patch.is_in(it)))
}

fn Scene.pieces_of(self, shape: Size) -> List<Int> {
  List.filled_by(@pieces.size, i => i).filter(i => @pieces[i].shape == shape)
}

// Whether some of one shape's pieces fill a patch, by that shape's rule.
fn Scene.fills(self, pieces: [Int], patch: Patch) -> Bool {
  winding = pieces.sum(i => patch.windings[i])
  if @shapes[@pieces[pieces[0]].shape].is_even_odd { winding % 2 != 0 } else { winding != 0 }
}

// A hole is left empty for the most part, not counting the smaller loops that are drawn within it.
fn Scene.is_hole(self, piece: Int) -> Bool {
  area = @area(piece)
  outer = @pieces_of(@pieces[piece].shape)
    .filter(i => @area(i) > area or (@area(i) == area and i <= piece))
  outer.size > 1 and @area_where(piece, patch => not @fills(outer, patch)) > area / 2.0
}

// Whether the file lets some of it be seen, as paint or as a hole.
fn Scene.is_shown(self, piece: Int, is_hole: Bool) -> Bool {
  shape = @pieces[piece].shape
  (own, covers) = (@pieces_of(shape), @covers_of(shape))
  @has_some(
    piece,
    patch => @fills(own, patch) != is_hole and not covers.any(it => @fills(it, patch)),
  )
}

// The pieces of each shape that would hide this one, where they overlap.
fn Scene.covers_of(self, shape: Size) -> List<List<Int>> {
  @pieces
    .filter(it => @shapes[it.shape].hides_from <= shape < it.shape)
    .map(it => @pieces_of(it.shape))
}
