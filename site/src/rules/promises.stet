// What the page promises of every set of sheets. This is only for the prover, and is kept apart
// from the code in check.stet so that one slip can't change both. For the same reason it calls
// none of the page's functions, and has its own figures for the paper and the captions.
import ./amendment { Amendment }
import ./brief { Brief, Link }
import ./drawing_set { DrawingSet }
import ./figure { Figure, Number }
import ./geometry { Mm, Rect }
import ./office { Format, Office }
import ./sheet { Placement, Sheet }

pub spec fn are_all_kept(sheets: [Sheet], brief: Brief) -> Bool {
  shows_each_once(sheets, brief.figures)
    and is_in_figure_order(brief.figures)
    and (every sheet in sheets { is_sound(sheet, brief.office) })
    and every link in brief.links { honours(sheets, link) }
}

// Read from first to last, the sheets have just these figures, and none is blank.
pub spec fn shows_each_once(sheets: [Sheet], figures: [Figure]) -> Bool {
  sheets.flat_map(sheet => sheet.placements).map(placed => placed.figure) == figures
    and every sheet in sheets { sheet.placements.size > 0 }
}

pub spec fn is_in_figure_order(figures: [Figure]) -> Bool {
  every later in 0..figures.size {
    every earlier in 0..later { comes_before(figures[earlier], figures[later]) }
  }
}

spec fn comes_before(a: Figure, b: Figure) -> Bool {
  a.id != b.id
    and (a.number.whole < b.number.whole
      or a.number.whole == b.number.whole and a.number.letter < b.number.letter)
}

pub spec fn is_sound(sheet: Sheet, office: Office) -> Bool {
  has_clearance(sheet.placements, office.gap)
    and every placed in sheet.placements { is_well_placed(placed, sheet.is_sideways, office) }
}

pub spec fn is_well_placed(placed: Placement, is_sideways: Bool, office: Office) -> Bool {
  is_within_margins(placed.outline, office.format)
    and is_within_margins(placed.caption, office.format)
    and holds_its_figure(placed, is_sideways)
    and keeps_a_fixed_scale(placed)
    and is_captioned(placed, is_sideways, office.format)
    and is_readable(placed, office)
    and not (is_sideways and placed.figure.stays_upright)
}

// It also stays 3 mm below the sheet's number, which is as high as a caption.
spec fn is_within_margins(rect: Rect, format: Format) -> Bool {
  paper_width: Mm = match format.paper {
    :a4 => 210.0
    :letter => 215.9
  }

  paper_height: Mm = match format.paper {
    :a4 => 297.0
    :letter => 279.4
  }

  rect.left >= format.left
    and rect.left + rect.width <= paper_width - format.right
    and rect.top >= format.top + format.caption_height + 3.0
    and rect.top + rect.height <= paper_height - format.bottom
}

// Artwork is drawn to fill its outline, so one that was too large would change its scale too.
spec fn holds_its_figure(placed: Placement, is_sideways: Bool) -> Bool {
  across = if is_sideways { placed.outline.height } else { placed.outline.width }
  down = if is_sideways { placed.outline.width } else { placed.outline.height }
  is_scaled(across, placed.figure.width, placed.scale)
    and is_scaled(down, placed.figure.height, placed.scale)
}

// It's rounded up to a tenth of a millimetre.
spec fn is_scaled(on_paper: Mm, drawn: Mm, percent: Int) -> Bool {
  (on_paper - 0.1) * 100 < drawn * percent <= on_paper * 100
}

spec fn keeps_a_fixed_scale(placed: Placement) -> Bool {
  if placed.figure.fixed_scale is some(fixed) { placed.scale == fixed }
}

// The caption has its full size, and is under its figure as that is read.
spec fn is_captioned(placed: Placement, is_sideways: Bool, format: Format) -> Bool {
  (outline, caption) = (placed.outline, placed.caption)
  if is_sideways {
    caption.left > outline.left + outline.width
      and caption.width == format.caption_height
      and is_as_long_as_its_text(caption.height, placed.figure.number, format)
  } else {
    caption.top > outline.top + outline.height
      and caption.height == format.caption_height
      and is_as_long_as_its_text(caption.width, placed.figure.number, format)
  }
}

// For each millimetre of their height, "FIG. " is 3.1 mm long, a digit 0.8 mm and a letter 1 mm.
spec fn is_as_long_as_its_text(length: Mm, number: Number, format: Format) -> Bool {
  tenths = match number.whole {
    1..=9 => if number.letter == 0 { 39 } else { 49 }
    10..=99 => if number.letter == 0 { 47 } else { 57 }
    else => if number.letter == 0 { 55 } else { 65 }
  }

  length * 10 <= format.caption_height * tenths < (length + 0.1) * 10
}

spec fn is_readable(placed: Placement, office: Office) -> Bool {
  placed.figure.lettering * placed.scale >= office.min_lettering * 100
    and office.format.caption_height >= office.min_lettering
}

pub spec fn has_clearance(placements: [Placement], gap: Mm) -> Bool {
  every i, a in placements {
    every j, b in placements {
      i == j
        or are_apart(a.outline, b.outline, gap)
          and are_apart(a.outline, b.caption, gap)
          and are_apart(a.caption, b.caption, gap)
    }
  }
}

spec fn are_apart(a: Rect, b: Rect, gap: Mm) -> Bool {
  b.left - (a.left + a.width) >= gap
    or a.left - (b.left + b.width) >= gap
    or b.top - (a.top + a.height) >= gap
    or a.top - (b.top + b.height) >= gap
}

pub spec fn sets_captions_apart(office: Office) -> Bool { office.gap > 3.0 }

// A reader can tell which caption is whose, and which figure comes next. A sheet that was edited by
// hand may be sound without this.
pub spec fn reads_plainly(sheet: Sheet) -> Bool {
  reads_in_order(sheet.placements, sheet.is_sideways)
    and every placed in sheet.placements { has_caption_just_under(placed, sheet.is_sideways) }
}

// It's at most 3 mm lower, and the narrower of the two doesn't stick out past the wider.
pub spec fn has_caption_just_under(placed: Placement, is_sideways: Bool) -> Bool {
  (outline, caption) = (as_read(placed.outline, is_sideways), as_read(placed.caption, is_sideways))
  outline.bottom < caption.top <= outline.bottom + 30
    and (outline.left <= caption.left and caption.right <= outline.right
      or caption.left <= outline.left and outline.right <= caption.right)
}

pub spec fn reads_in_order(placements: [Placement], is_sideways: Bool) -> Bool {
  every later in 0..placements.size {
    every earlier in 0..later {
      is_read_before(placements[earlier], placements[later], is_sideways)
    }
  }
}

// With their captions, one figure is wholly above the other, or wholly to its left.
pub spec fn is_read_before(a: Placement, b: Placement, is_sideways: Bool) -> Bool {
  (first, second) = (box_round(a, is_sideways), box_round(b, is_sideways))
  first.bottom <= second.top or first.right <= second.left
}

spec fn box_round(placed: Placement, is_sideways: Bool) -> Edges {
  (outline, caption) = (as_read(placed.outline, is_sideways), as_read(placed.caption, is_sideways))
  Edges {
    left: min(outline.left, caption.left),
    top: min(outline.top, caption.top),
    right: max(outline.right, caption.right),
    bottom: max(outline.bottom, caption.bottom),
  }
}

// A rectangle as its sheet is read, in tenths of a millimetre. A sideways sheet is turned clockwise
// for that, so the bottom of the paper is at the left.
spec data Edges { left: Int, top: Int, right: Int, bottom: Int }

spec fn as_read(rect: Rect, is_sideways: Bool) -> Edges {
  (left, top) = (rect.left.units, rect.top.units)
  (right, bottom) = (left + rect.width.units, top + rect.height.units)
  if is_sideways {
    Edges { left: -bottom, top: left, right: -top, bottom: right }
  } else {
    Edges { left, top, right, bottom }
  }
}

// Any two of the link's figures have one scale, or are on one sheet.
pub spec fn honours(sheets: [Sheet], link: Link) -> Bool {
  every i, one in sheets {
    every j, other in sheets {
      every a in one.placements {
        every b in other.placements {
          if link.ids.has(a.figure.id) and link.ids.has(b.figure.id) {
            if link.bond is :scale { a.scale == b.scale } else { i == j }
          }
        }
      }
    }
  }
}

// Its height is within 1% of the one that suits its artwork at its width, taken to the nearest
// tenth of a millimetre. A job that was saved earlier may have a figure that breaks this.
pub spec fn suits_its_artwork(figure: Figure) -> Bool {
  artwork = figure.artwork else return true
  suited = (2 * figure.width.units * artwork.down + artwork.across) / (2 * Int(artwork.across))
  suited * 99 <= figure.height.units * 100 <= suited * 101
}

// Every locked sheet is still there, the same in all that prints, on the same paper and margins.
pub spec fn keeps_locks(before: DrawingSet, after: DrawingSet) -> Bool {
  every sheet in before.sheets {
    if sheet.is_locked {
      after.brief.office.format == before.brief.office.format
        and any now in after.sheets { is_untouched(sheet, now) }
    }
  }
}

pub spec fn is_untouched(was: Sheet, now: Sheet) -> Bool {
  was.is_locked
    and now.is_locked
    and now.approved == was.approved
    and has_the_same_ink(was, now)
    and every at, placed in was.placements { placed.figure.id == now.placements[at].figure.id }
}

// Each locked sheet is reopened, amended in place or untouched, as was told, and no other is
// locked.
pub spec fn amends_as_told(before: DrawingSet, after: DrawingSet, told: Amendment) -> Bool {
  (every index, was in before.sheets {
    if was.is_locked and not is_reopened(index, told) {
      after.brief.office.format == before.brief.office.format
        and any now in after.sheets { stays_as_told(was, now, index, told) }
    }
  })
    and every now in after.sheets {
      if now.is_locked {
        any index, was in before.sheets { stays_as_told(was, now, index, told) }
      } else {
        reads_plainly(now)
      }
    }
}

pub spec fn is_reopened(index: Int, told: Amendment) -> Bool {
  any reopening in told.reopened { reopening.index == index }
}

pub spec fn stays_as_told(was: Sheet, now: Sheet, index: Size, told: Amendment) -> Bool {
  not is_reopened(index, told)
    and if told.in_place.has(index) {
      is_amended_in_place(was, now)
    } else {
      is_untouched(was, now)
    }
}

// A sheet that was edited by hand needn't read plainly, for as long as it keeps its numbers.
pub spec fn is_amended_in_place(was: Sheet, now: Sheet) -> Bool {
  was.is_locked
    and now.is_locked
    and now.approved == some(was.approved else was.placements)
    and now.is_sideways == was.is_sideways
    and now.placements.size == was.placements.size
    and every a in was.placements {
      any b in now.placements {
        is_in_place(a, b)
          and if a.figure.number == b.figure.number {
            a.caption == b.caption
          } else {
            reads_plainly(now)
          }
      }
    }
}

spec fn is_in_place(was: Placement, now: Placement) -> Bool {
  now.figure.id == was.figure.id
    and now.figure.width == was.figure.width
    and now.figure.height == was.figure.height
    and now.scale == was.scale
    and now.outline == was.outline
}

pub spec fn differs_from_approved(sheet: Sheet) -> Bool {
  approved = sheet.approved else return false
  sheet.is_locked and any now in sheet.placements {
    every was in approved {
      was.figure.id != now.figure.id
        or was.figure.number != now.figure.number
        or was.figure.artwork != now.figure.artwork
        or was.figure.lettering != now.figure.lettering
    }
  }
}

// Two figures that have no artwork may print alike, and yet one mustn't pass for the other.
pub spec fn is_unchanged(before: DrawingSet, after: DrawingSet, index: Int) -> Bool {
  prints_the_same(before, after, index)
    and keeps_its_numbers(before.sheets[index], after)
    and keeps_its_numbers(after.sheets[index], before)
}

spec fn keeps_its_numbers(sheet: Sheet, other: DrawingSet) -> Bool {
  every placed in sheet.placements {
    every figure in other.brief.figures {
      if figure.id == placed.figure.id { figure.number == placed.figure.number }
    }
  }
}

// The sheet at `index` would come out of the printer just as it did before, down to its "3/12".
spec fn prints_the_same(before: DrawingSet, after: DrawingSet, index: Int) -> Bool {
  before.brief.office.format == after.brief.office.format
    and before.sheets.size == after.sheets.size
    and has_the_same_ink(before.sheets[index], after.sheets[index])
}

spec fn has_the_same_ink(one: Sheet, other: Sheet) -> Bool {
  one.is_sideways == other.is_sideways
    and one.placements.size == other.placements.size
    and every at, a in one.placements {
      b = other.placements[at]
      a.scale == b.scale
        and a.outline == b.outline
        and a.caption == b.caption
        and as_printed(a.figure) == as_printed(b.figure)
    }
}

spec fn as_printed(figure: Figure) -> Figure {
  Figure { ..figure, id: 0, title: "", kind: :blank, stays_upright: false, fixed_scale: none }
}
