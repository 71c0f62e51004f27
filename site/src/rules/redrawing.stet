// Swapping all of an icon's outlines, while keeping the pins that have somewhere to go.
import ./icon { Icon }
import ./outline { Corner, Outline, PinNumber }
import ./pins { Spot, is_pinned, pinned_corners }

// The icon with another's outlines. A pin that has nowhere to go is left with one end, and it's for
// `remove_broken_pins` to clear that away, along with any that no longer fit.
pub fn redrawn(icon: Icon, drawing: Icon) -> Icon {
  claim result.name == icon.name and result.color == icon.color
  claim result.outlines.size == drawing.outlines.size
  claim every i, outline in result.outlines { outline.unpinned() == drawing.outlines[i].unpinned() }

  // A pin stays if there's a corner in the same place and tone, and never moves anywhere else.
  claim every number: PinNumber {
    every was: Spot {
      if is_pinned(icon, was, number) and any spot: Spot { is_alike(icon, was, drawing, spot) } {
        any now: Spot {
          is_pinned(result, now, number) and is_alike(icon, was, drawing, now)
        }
      }
    }
  }

  claim every number: PinNumber {
    every now: Spot {
      if is_pinned(result, now, number) {
        any was: Spot {
          is_pinned(icon, was, number) and is_alike(icon, was, drawing, now)
        }
      }
    }
  }

  moved = pinned_corners(icon).map(((number, was)) => (number, heir(icon, was, drawing)))
  prove every number: PinNumber {
    every was: Spot {
      if is_pinned(icon, was, number) { moved.has((number, heir(icon, was, drawing))) }
    }
  }

  Icon { ..icon, outlines: with_pins(drawing, moved).outlines }
}

fn with_pins(drawing: Icon, pins: [(PinNumber, Spot?)]) -> Icon {
  claim result.outlines.size == drawing.outlines.size
  claim every i, outline in result.outlines { outline.unpinned() == drawing.outlines[i].unpinned() }
  claim every number: PinNumber {
    every spot: Spot {
      is_pinned(result, spot, number) == (is_on(drawing, spot) and pins.has((number, some(spot))))
    }
  }

  outlines = List.filled_by(drawing.outlines.size, outline => {
    drawn = drawing.outlines[outline]
    corners = List.filled_by(drawn.corners.size, corner => Corner {
      ..drawn.corners[corner],
      pins: pins.filter(it => it.1 == Spot { outline, corner }).map(it => it.0),
    })

    Outline { ..drawn, corners }
  })

  Icon { ..drawing, outlines }
}

fn is_on(icon: Icon, spot: Spot) -> Bool {
  spot.outline < icon.outlines.size and spot.corner < icon.outlines[spot.outline].corners.size
}

spec fn is_alike(icon: Icon, was: Spot, drawing: Icon, now: Spot) -> Bool {
  old_outline = icon.outlines.get(was.outline) else return false
  new_outline = drawing.outlines.get(now.outline) else return false
  old_corner = old_outline.corners.get(was.corner) else return false
  new_corner = new_outline.corners.get(now.corner) else return false
  old_outline.tone == new_outline.tone
    and (old_corner.x, old_corner.y) == (new_corner.x, new_corner.y)
}

// The drawing's corner in the same place and tone. Where outlines touch there may be several, and
// the pins of one old outline only fit if they all go to the same new one.
fn heir(icon: Icon, was: Spot, drawing: Icon) -> Spot? {
  require is_on(icon, was)
  claim if result is some(now) { is_alike(icon, was, drawing, now) }
  claim every spot: Spot {
    if is_alike(icon, was, drawing, spot) { result is not none }
  }

  before = icon.outlines[was.outline]
  place = before.corners[was.corner].point()
  candidates = List.filled_by(drawing.outlines.size, outline => {
    drawn = drawing.outlines[outline]
    is_unmoved = drawn.corners.get(was.corner) is some(same) and same.point() == place
    corner = if is_unmoved {
      was.corner
    } else {
      try drawn.corners.find_where(it => it.point() == place)
    }

    if drawn.tone == before.tone { some(Spot { outline, corner }) } else { none }
  })

  candidates.filter_map(it => it).min_by(spot => {
    lost = before.corners.filter(it => not has_corner_at(drawing.outlines[spot.outline], it))
    (lost.sum(it => it.pins.size), lost.size, spot != was)
  })
}

fn has_corner_at(outline: Outline, place: Corner) -> Bool {
  outline.corners.any(it => it.point() == place.point())
}
