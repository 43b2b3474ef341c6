// Amends one locked sheet without moving its figures, or says why it can't stay.
import ../rules/amendment { Cause }
import ../rules/brief { Brief }
import ../rules/check
import ../rules/figure { Figure, Number }
import ../rules/geometry { Distance, Mm, Rect }
import ../rules/office { Format, Office, leading }
import ../rules/sheet { Placement, Sheet }
import ./kept { Kept, can_stand_on, check_fixed_scale, run_of }

// Gives the sheet the brief's figures. `format` is the one that it was locked under. Links by scale
// involve other sheets, so they're left to the caller.
pub fn amend_in_place(locked: Sheet, format: Format, brief: Brief) -> Kept fails Cause {
  office = brief.office
  if office.format != format { fail Cause.format }
  for figure in locked.figures() {
    if not brief.figures.any(it => it.id == figure.id) { fail Cause.removed(figure.number) }
  }

  run = run_of(locked, brief) catch clash { fail Cause.clash(clash) }
  placements = brief.figures[run.start..run.end].map(figure => put_in_place(figure, locked, office))
  var sheet = Sheet { ..locked, placements }
  check_new_captions(sheet, locked, office)

  // All that `is_sound` asks has been seen to by now, except for a wider gap.
  if not check.is_sound(sheet, office) { fail Cause.gap }
  if not sheet.looks_like(locked) { sheet.approved = locked.approved else locked.placements }
  Kept { run, sheet }
}

fn put_in_place(figure: Figure, locked: Sheet, office: Office) -> Placement {
  was = locked.placement_of(figure.id) else panic("the run has just the sheet's figures")
  number = figure.number
  if figure.width != was.figure.width or figure.height != was.figure.height {
    fail Cause.resized(number)
  }

  check_fixed_scale(figure, was.scale) catch clash { fail Cause.clash(clash) }
  if not can_stand_on(figure, locked) { fail Cause.turned(number) }
  if was.scale < figure.least_scale(office.min_lettering) { fail Cause.small_lettering(number) }
  if number == was.figure.number { return Placement { ..was, figure } }

  // A figure that gets its approved number back has to look just as it was approved.
  approved = (locked.approved else []).first_where(
    it => it.figure.id == figure.id and it.figure.number == number
  )
  caption = approved?.caption
    else new_caption(was, number, locked.is_sideways, office.format)
    else fail Cause.caption_in_margin(number)
  Placement { ..was, figure, caption }
}

// Returns none if it would start off the paper.
fn new_caption(placed: Placement, number: Number, is_sideways: Bool, format: Format) -> Rect? {
  (outline, former) = (placed.outline, placed.caption)
  size = format.caption_extent(number).turned_if(is_sideways)
  (left, top) = if is_sideways {
    (
      outline.right() + leading,
      centred(size.height, outline.top + outline.bottom(), former.top + former.bottom()),
    )
  } else {
    (
      centred(size.width, outline.left + outline.right(), former.left + former.right()),
      outline.bottom() + leading,
    )
  }

  Rect {
    left: try Distance.of(left),
    top: try Distance.of(top),
    width: size.width,
    height: size.height,
  }
}

// Where a caption starts, given the sums of the two edges of its figure and of its former caption.
// The middle may fall between two tenths. It then leans as the former did, so that a caption of the
// same length doesn't shift into a margin.
fn centred(length: Mm, figure_edges: Mm, former_edges: Mm) -> Mm {
  lean = if former_edges > figure_edges { 1 } else { 0 }
  Mm.units(((figure_edges - length).units + lean).floor_div(2))
}

// A new caption is held to all that one on a new sheet would be, including room for its tail.
fn check_new_captions(sheet: Sheet, locked: Sheet, office: Office) {
  inked = sheet.placements.map(placed => with_tail(placed, sheet.is_sideways, office.format))
  renumbered =
    inked.filter(it => locked.placement_of(it.figure.id)?.figure.number != it.figure.number)
  for placed in renumbered {
    Figure { id, number, .. } = placed.figure
    if not office.format.field().contains(placed.caption) { fail Cause.caption_in_margin(number) }

    if inked.any(it => it.figure.id != id and not check.are_clear(placed, it, office.gap)) {
      fail Cause.caption_too_near(number)
    }
  }

  if not renumbered.is_empty() and not check.reads_plainly(sheet) { fail Cause.out_of_order }
}

fn with_tail(placed: Placement, is_sideways: Bool, format: Format) -> Placement {
  tail = format.caption_tail(placed.figure.number)
  var inked = placed
  if is_sideways { inked.caption.width += tail } else { inked.caption.height += tail }
  inked
}
