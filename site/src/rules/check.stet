// The checks that a proposed set has to pass. Each is proved to pass just when its promise is kept.
import ./amendment { Amendment }
import ./brief { Link }
import ./drawing_set { DrawingSet }
import ./figure { Figure }
import ./geometry { Rect }
import ./office { Margin, Office, leading }
import ./promises
import ./sheet { Placement, Sheet, all_placements }

pub fn shows_each_once(sheets: [Sheet], figures: [Figure]) -> Bool {
  claim result == promises.shows_each_once(sheets, figures)

  all_placements(sheets).map(placed => placed.figure) == figures
    and sheets.all(sheet => not sheet.placements.is_empty())
}

pub fn is_in_figure_order(figures: [Figure]) -> Bool {
  claim result == promises.is_in_figure_order(figures)

  for later, b in figures {
    for earlier in 0..later {
      a = figures[earlier]
      if a.id == b.id or a.number.rank() >= b.number.rank() { return false }
    }
  }

  true
}

pub fn is_sound(sheet: Sheet, office: Office) -> Bool {
  claim result == promises.is_sound(sheet, office)

  sheet.placements.all(placed => is_well_placed(placed, sheet.is_sideways, office))
    and are_all_clear(sheet.placements, office.gap)
}

fn is_well_placed(placed: Placement, is_sideways: Bool, office: Office) -> Bool {
  claim result == promises.is_well_placed(placed, is_sideways, office)

  Placement { figure, scale, outline, caption } = placed
  format = office.format
  is_caption_under = if is_sideways {
    caption.left > outline.right()
  } else {
    caption.top > outline.bottom()
  }

  format.field().contains(outline)
    and format.field().contains(caption)
    and outline.extent() == figure.extent_at(scale).turned_if(is_sideways)
    and caption.extent() == format.caption_extent(figure.number).turned_if(is_sideways)
    and is_caption_under
    and (not is_sideways or not figure.stays_upright)
    and figure.allows(scale)
    and scale >= figure.least_scale(office.min_lettering)
    and format.caption_height >= office.min_lettering
}

fn are_all_clear(placements: [Placement], gap: Margin) -> Bool {
  claim result == promises.has_clearance(placements, gap)

  for later, b in placements {
    for earlier in 0..later {
      if not are_clear(placements[earlier], b, gap) { return false }
    }
  }

  true
}

pub fn are_clear(a: Placement, b: Placement, gap: Margin) -> Bool {
  has_gap(a.outline, b.outline, gap)
    and has_gap(a.outline, b.caption, gap)
    and has_gap(a.caption, b.outline, gap)
    and has_gap(a.caption, b.caption, gap)
}

fn has_gap(a: Rect, b: Rect, gap: Margin) -> Bool {
  a.right() + gap <= b.left
    or b.right() + gap <= a.left
    or a.bottom() + gap <= b.top
    or b.bottom() + gap <= a.top
}

pub fn reads_plainly(sheet: Sheet) -> Bool {
  claim result == promises.reads_plainly(sheet)

  sheet.placements.all(it => is_just_under(it.caption, it.outline, sheet.is_sideways))
    and reads_in_order(sheet.placements, sheet.is_sideways)
}

fn is_just_under(caption: Rect, outline: Rect, is_sideways: Bool) -> Bool {
  (drop, one_inset, other_inset) = if is_sideways {
    (caption.left - outline.right(), caption.top - outline.top, outline.bottom() - caption.bottom())
  } else {
    (caption.top - outline.bottom(), caption.left - outline.left, outline.right() - caption.right())
  }

  0.0 < drop <= leading
    and (min(one_inset, other_inset) >= 0.0 or max(one_inset, other_inset) <= 0.0)
}

fn reads_in_order(placements: [Placement], is_sideways: Bool) -> Bool {
  claim result == promises.reads_in_order(placements, is_sideways)

  for later, b in placements {
    for earlier in 0..later {
      if not is_read_before(placements[earlier], b, is_sideways) { return false }
    }
  }

  true
}

fn is_read_before(a: Placement, b: Placement, is_sideways: Bool) -> Bool {
  claim result == promises.is_read_before(a, b, is_sideways)

  // The left of the paper comes first either way, but a sideways sheet is read from the bottom up.
  max(a.outline.right(), a.caption.right()) <= min(b.outline.left, b.caption.left)
    or if is_sideways { is_above(b, a) } else { is_above(a, b) }
}

fn is_above(a: Placement, b: Placement) -> Bool {
  max(a.outline.bottom(), a.caption.bottom()) <= min(b.outline.top, b.caption.top)
}

pub fn honours(sheets: [Sheet], link: Link) -> Bool {
  claim result == promises.honours(sheets, link)

  for index, sheet in sheets {
    for placed in sheet.placements {
      if link.ids.has(placed.figure.id) and not all_agree(sheets, link, index, placed.scale) {
        return false
      }
    }
  }

  true
}

// Whether all the link's figures are on the sheet at `home`, or at `scale`, whichever it asks for.
fn all_agree(sheets: [Sheet], link: Link, home: Int, scale: Int) -> Bool {
  claim result == every index, sheet in sheets {
    every placed in sheet.placements {
      if link.ids.has(placed.figure.id) {
        if link.bond is :scale { placed.scale == scale } else { index == home }
      }
    }
  }

  for index, sheet in sheets {
    for placed in sheet.placements {
      agrees = if link.bond is :scale { placed.scale == scale } else { index == home }
      if not agrees and link.ids.has(placed.figure.id) { return false }
    }
  }

  true
}

pub fn keeps_locks(before: DrawingSet, after: DrawingSet) -> Bool {
  claim result == promises.keeps_locks(before, after)

  is_same_format = before.brief.office.format == after.brief.office.format
  before.sheets.all(
    sheet => not sheet.is_locked
      or is_same_format and after.sheets.any(now => is_untouched(sheet, now))
  )
}

pub fn is_untouched(was: Sheet, now: Sheet) -> Bool {
  claim result == promises.is_untouched(was, now)

  if not was.is_locked
      or not now.is_locked
      or was.approved != now.approved
      or not was.looks_like(now) {
    return false
  }

  for at, placed in was.placements {
    if placed.figure.id != now.placements[at].figure.id { return false }
  }

  true
}

pub fn amends_as_told(before: DrawingSet, after: DrawingSet, told: Amendment) -> Bool {
  claim result == promises.amends_as_told(before, after, told)

  is_same_format = before.brief.office.format == after.brief.office.format
  for index, was in before.sheets {
    if not was.is_locked or told.reopens(index) { continue }
    if not is_same_format or not after.sheets.any(now => stays_as_told(was, now, index, told)) {
      return false
    }
  }

  after.sheets.all(now => if now.is_locked {
    was_locked(now, before, told)
  } else {
    reads_plainly(now)
  })
}

fn was_locked(now: Sheet, before: DrawingSet, told: Amendment) -> Bool {
  claim result == any index, was in before.sheets { promises.stays_as_told(was, now, index, told) }

  for index, was in before.sheets {
    if stays_as_told(was, now, index, told) { return true }
  }

  false
}

fn stays_as_told(was: Sheet, now: Sheet, index: Size, told: Amendment) -> Bool {
  claim result == promises.stays_as_told(was, now, index, told)

  // Most pairs of sheets have nothing in common, so the lists are only searched for those that do.
  (is_amended_in_place(was, now) and told.in_place.has(index)
      or is_untouched(was, now) and not told.in_place.has(index))
    and not told.reopens(index)
}

fn is_amended_in_place(was: Sheet, now: Sheet) -> Bool {
  claim result == promises.is_amended_in_place(was, now)

  was.is_locked
    and now.is_locked
    and now.is_sideways == was.is_sideways
    and now.placements.size == was.placements.size
    and was.placements.all(a => now.placements.any(b => {
      is_in_place(a, b)
        and if a.figure.number == b.figure.number {
          a.caption == b.caption
        } else {
          reads_plainly(now)
        }
    }))
    and now.approved == some(was.approved else was.placements)
}

fn is_in_place(was: Placement, now: Placement) -> Bool {
  now.figure.id == was.figure.id
    and (now.figure.width, now.figure.height) == (was.figure.width, was.figure.height)
    and (now.scale, now.outline) == (was.scale, was.outline)
}
