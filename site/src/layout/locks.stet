// Fits the locked sheets into a new brief, or says how the brief would disturb them.
import ../rules/brief { Brief, Link }
import ../rules/check
import ../rules/drawing_set { DrawingSet }
import ../rules/problem { Conflict, Fixed, Problem, refuse_if_any }
import ../rules/sheet { Placement, Sheet }
import ./runs { Run, bundles_of, fits, free_bundles, misfits }
import ./scales { Scales }

// A sheet that's used just as it is, for this run of the brief's figures.
pub data Kept { run: Run, sheet: Sheet }

// A locked sheet also fixes the scale of every figure that's linked to one of its own.
pub fn keep_locked(previous: DrawingSet, brief: Brief, edit scales: Scales) -> List<Kept> {
  unfixed = copy scales
  var kept = List<Kept>(), problems = List<Problem>()
  for index, sheet in previous.sheets {
    if not sheet.is_locked { continue }
    {
      if brief.office.format != previous.brief.office.format
          or not check.is_sound(sheet, brief.office) {
        fail Conflict.limits
      }

      found = locate(sheet, brief)
      fix_scales(found, brief, edit scales)
      kept.push(found)
    } catch conflict {
      problems.push(:locked(index, conflict))
    }
  }

  refuse_if_any(problems)

  // A lock is only blamed for figures that would fit without it.
  stuck = free_bundles(brief, kept.map(it => it.run)).filter(it => not fits(it, brief, scales))
  refuse_if_any(stuck.flat_map(bundle => misfits(bundle, brief, unfixed)))
  refuse_if_any(stuck.map(bundle => blame_lock(bundle, previous, brief, unfixed, scales)))
  kept
}

pub fn blame_lock(
  bundle: Run,
  previous: DrawingSet,
  brief: Brief,
  unfixed: Scales,
  fixed: Scales,
) -> Problem {
  for position in bundle.start..bundle.end {
    group = fixed.group_of(position)
    if group.range.least == unfixed.group_of(position).range.least { continue }
    holder = brief.figures[group.cause]
    index = previous.sheets.find_where(it => it.has(holder.id)) else panic("it's on a locked sheet")
    return :locked(
      index,
      :no_room(holder.number, group.range.least, brief.figures[position].number),
    )
  }

  panic("a lock has raised one of the bundle's scales")
}

// The sheet takes the brief's figures, which may only differ from its own in what never prints.
fn locate(locked: Sheet, brief: Brief) -> Kept {
  var sheet = locked
  for edit placed in sheet.placements {
    own = copy placed.figure
    placed.figure = brief.figures.first_where(
      it => it.id == own.id and it.looks_like(own) and not (it.stays_upright and locked.is_sideways)
    ) else fail Conflict.edited(own.number)
  }

  Kept { run: run_of(sheet, brief), sheet }
}

// Where the sheet's figures are in the brief, which has to have them all. No other may join them.
pub fn run_of(sheet: Sheet, brief: Brief) -> Run {
  figures = brief.figures
  positions = brief.positions(Link { bond: :sheet, ids: sheet.figures().map(it => it.id) })
  run = Run { start: positions[0], end: positions[positions.size - 1] + 1 }
  for figure in figures[run.start..run.end] {
    if not sheet.has(figure.id) { fail Conflict.intruder(figure.number) }
  }

  for bundle in bundles_of(brief) {
    if bundle.start < run.start < bundle.end or bundle.start < run.end < bundle.end {
      fail Conflict.shared_sheet(figures[bundle.start].number, figures[bundle.end - 1].number)
    }
  }

  run
}

pub fn fix_scales(kept: Kept, brief: Brief, edit scales: Scales) {
  for offset, placed in kept.sheet.placements {
    check_fixed_scale(placed)
    position = kept.run.start + offset
    if not scales.fix(position, placed.scale) {
      group = scales.group_of(position)
      (own, other) = (placed.figure.number, brief.figures[group.cause].number)
      if group.is_fixed and Fixed.of(brief.figures[group.cause]) is some(fixed) {
        fail Conflict.linked_to_fixed(own, placed.scale, fixed)
      }

      if group.is_fixed {
        fail Conflict.two_scales(own, placed.scale, other, group.range.least)
      }

      fail Conflict.shared_scale(own, placed.scale, other, group.range.least)
    }
  }
}

pub fn check_fixed_scale(placed: Placement) {
  if Fixed.of(placed.figure) is some(fixed) and fixed.scale != placed.scale {
    fail Conflict.rescaled(placed.scale, fixed)
  }
}
