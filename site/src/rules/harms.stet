// What would get drawings sent back by an office. It's proved that the promises rule these out, so
// one that was worded too loosely would show up here.
import ./amendment { Amendment }
import ./drawing_set { DrawingSet }
import ./geometry { Mm, Rect }
import ./promises
import ./sheet { Placement, Sheet }

spec fn covers(rect: Rect, x: Mm, y: Mm) -> Bool {
  rect.left <= x < rect.left + rect.width and rect.top <= y < rect.top + rect.height
}

spec fn has_ink_at(placed: Placement, x: Mm, y: Mm) -> Bool {
  covers(placed.outline, x, y) or covers(placed.caption, x, y)
}

// This holds even with a gap of 0.
pub proof fn nothing_is_printed_over(set: DrawingSet, x: Mm, y: Mm) {
  claim every sheet in set.sheets {
    every i, a in sheet.placements {
      not (covers(a.outline, x, y) and covers(a.caption, x, y)) and every j, b in sheet.placements {
        if has_ink_at(a, x, y) and has_ink_at(b, x, y) { i == j }
      }
    }
  }
}

// Whoever looks up from a caption comes to its own figure before any other.
pub proof fn nothing_parts_a_figure_from_its_caption(sheet: Sheet, x: Mm, y: Mm) {
  claim if promises.reads_plainly(sheet) {
    every a in sheet.placements {
      if is_between(a.outline, a.caption, x, y) {
        every b in sheet.placements { not has_ink_at(b, x, y) }
      }
    }
  }
}

spec fn is_between(outline: Rect, caption: Rect, x: Mm, y: Mm) -> Bool {
  covers(caption, x, caption.top) and outline.top + outline.height <= y < caption.top
    or covers(caption, caption.left, y) and outline.left + outline.width <= x < caption.left
}

// A reader gives a caption to the nearest figure. Limits only takes a gap that meets this
// condition, but a job that was saved earlier may have any.
pub proof fn a_caption_is_nearest_to_its_own_figure(set: DrawingSet) {
  claim every sheet in set.sheets {
    if promises.sets_captions_apart(set.brief.office) and promises.reads_plainly(sheet) {
      every i, own in sheet.placements {
        every j, other in sheet.placements {
          i == j or distance(own.caption, own.outline) < distance(own.caption, other.outline)
        }
      }
    }
  }
}

// The wider of the spaces between them, across and down, in tenths of a millimetre.
spec fn distance(a: Rect, b: Rect) -> Int {
  across = max(b.left - a.left - a.width, a.left - b.left - b.width)
  down = max(b.top - a.top - a.height, a.top - b.top - b.height)
  max(across, down).units
}

// Artwork is stretched to fill its outline. So this goes by the outline, and not by the scale.
pub proof fn no_numeral_is_too_small(set: DrawingSet) {
  claim every sheet in set.sheets {
    every placed in sheet.placements {
      printed = if sheet.is_sideways { placed.outline.width } else { placed.outline.height }
      placed.figure.lettering.units * printed.units
        >= set.brief.office.min_lettering.units * placed.figure.height.units
    }
  }
}

// Whoever puts a ruler to a fixed figure finds the size that the application's text says, to within
// a tenth of a millimetre.
pub proof fn a_fixed_figure_measures_true(set: DrawingSet) {
  claim every sheet in set.sheets {
    every placed in sheet.placements {
      if placed.figure.fixed_scale is some(percent) {
        (outline, figure) = (placed.outline, placed.figure)
        across = if sheet.is_sideways { outline.height } else { outline.width }
        down = if sheet.is_sideways { outline.width } else { outline.height }
        -100 < across.units * 100 - figure.width.units * percent < 100
          and -100 < down.units * 100 - figure.height.units * percent < 100
      }
    }
  }
}

// Unless the illustrator was told that its sheet would be reopened, a locked figure is still locked
// at the same spot on the same paper.
pub proof fn no_locked_figure_moves_unannounced(
  before: DrawingSet,
  after: DrawingSet,
  told: Amendment,
) {
  claim if promises.keeps_locks(before, after) or promises.amends_as_told(before, after, told) {
    every index, was in before.sheets {
      if was.is_locked and every reopening in told.reopened { reopening.index != index } {
        after.brief.office.format == before.brief.office.format and every a in was.placements {
          any now in after.sheets {
            now.is_locked and now.is_sideways == was.is_sideways and any b in now.placements {
              b.figure.id == a.figure.id and b.outline == a.outline and b.scale == a.scale
            }
          }
        }
      }
    }
  }
}

// Whichever way a sheet stays locked, it has no mark only if it shows what was last approved.
pub proof fn no_change_passes_for_approved(was: Sheet, now: Sheet) {
  claim if (promises.is_untouched(was, now) or promises.is_amended_in_place(was, now))
      and not promises.differs_from_approved(now) {
    every shown in now.figures() {
      any seen in was.approved else was.placements {
        (shown.id, shown.number, shown.artwork, shown.lettering)
          == (seen.figure.id, seen.figure.number, seen.figure.artwork, seen.figure.lettering)
      }
    }
  }
}
