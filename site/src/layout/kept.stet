// Matches a sheet of an earlier set to the brief, so that its figures can stay where they are,
// and holds their scales. A sheet is kept in one of three ways, which are meant to differ.
//
// - `Kept.locked` is for a redo. The sheet has to stay, so it needs its very own figures, and
//   anything that's in the way is a reason to refuse the brief.
// - `Kept.seen` is for an unlocked sheet. That only stays if it can, so it gives no reason.
// - `amend_in_place`, in in_place.stet, is for an amendment. Some of what prints may then change.
import ../rules/brief { Brief, Link }
import ../rules/figure { Figure, Scale }
import ../rules/problem { Clash, Conflict, Fixed }
import ../rules/sheet { Sheet }
import ./runs { Run, bundles_of }
import ./scales { Hold, Scales }

// A sheet that isn't redone, with this run of the brief's figures on it.
pub data Kept { run: Run, sheet: Sheet }

pub fn Kept.locked(sheet: Sheet, brief: Brief) -> Kept fails Conflict {
  for own in sheet.figures() {
    if not brief.figures.any(it => it.id == own.id and can_replace(it, own, sheet)) {
      fail Conflict.edited(own.number)
    }
  }

  run = run_of(sheet, brief) catch clash { fail Conflict.clash(clash) }
  Kept.unchanged(sheet, run, brief)
}

// Only its first figure is found by id, so a later one may have been removed and entered again as
// it was. Links aren't looked at, since the sheet only stays if the search chooses its run.
pub fn Kept.seen(sheet: Sheet, brief: Brief) -> Kept? {
  start = try brief.figures.find_where(figure => figure.id == sheet.placements[0].figure.id)
  for offset, placed in sheet.placements {
    if not can_replace(try brief.figures.get(start + offset), placed.figure, sheet) { return none }
  }

  run = Run { start, end: start + sheet.placements.size }
  Kept.unchanged(Sheet { ..sheet, is_locked: false, approved: none }, run, brief)
}

// The sheet takes the run's figures, which only differ from its own in what never prints.
fn Kept.unchanged(take sheet: Sheet, run: Run, brief: Brief) -> Kept {
  for offset in 0..sheet.placements.size {
    sheet.placements[offset].figure = brief.figures[run.start + offset]
  }

  Kept { run, sheet }
}

// Whether the figure could take the place of one of the sheet's own, with no change on paper.
fn can_replace(figure: Figure, own: Figure, sheet: Sheet) -> Bool {
  figure.looks_like(own) and can_stand_on(figure, sheet)
}

pub fn can_stand_on(figure: Figure, sheet: Sheet) -> Bool {
  not (figure.stays_upright and sheet.is_sideways)
}

// Where the sheet's figures are in the brief, which has to have them all. No other may join them.
pub fn run_of(sheet: Sheet, brief: Brief) -> Run {
  figures = brief.figures
  positions = brief.positions(Link { bond: :sheet, ids: sheet.figures().map(it => it.id) })
  run = Run { start: positions[0], end: positions[positions.size - 1] + 1 }
  for figure in figures[run.start..run.end] {
    if not sheet.has(figure.id) { fail Clash.intruder(figure.number) }
  }

  for bundle in bundles_of(brief) {
    if bundle.start < run.start < bundle.end or bundle.start < run.end < bundle.end {
      fail Clash.shared_sheet(figures[bundle.start].number, figures[bundle.end - 1].number)
    }
  }

  run
}

pub fn Kept.holds(self) -> List<Hold> {
  List.filled_by(@sheet.placements.size, offset => Hold {
    position: @run.start + offset,
    scale: @sheet.placements[offset].scale,
  })
}

// Holds the sheet's scales, or says why one can't be. Those before that one are still held.
pub fn Kept.hold_scales(self, brief: Brief, edit scales: Scales) {
  Hold { position, scale } = scales.hold(@holds()) else return
  check_fixed_scale(brief.figures[position], scale)
  group = scales.group_of(position)
  (own, other) = (brief.figures[position].number, brief.figures[group.cause].number)
  match group.basis {
    :lettering => fail Clash.shared_scale(own, scale, other, group.range.least)
    :fixed(fixed) => fail Clash.linked_to_fixed(own, scale, fixed)
    :held => fail Clash.two_scales(own, scale, other, group.range.least)
  }
}

// `scale` is the one that the figure has on its sheet.
pub fn check_fixed_scale(figure: Figure, scale: Scale) {
  if Fixed.of(figure) is some(fixed) and fixed.scale != scale { fail Clash.rescaled(scale, fixed) }
}
