// Fits the locked sheets into a new brief, or says how the brief would disturb them.
import ../rules/brief { Brief }
import ../rules/check
import ../rules/drawing_set { DrawingSet }
import ../rules/problem { Conflict, Problem, refuse_if_any }
import ../rules/sheet { Sheet }
import ./runs { Run, bundles_of }
import ./scales { Scales }

// A sheet that's used just as it is, for this run of the brief's figures.
pub data Kept { run: Run, sheet: Sheet }

// A locked sheet also fixes the scale of every figure that's linked to one of its own.
pub fn keep_locked(previous: DrawingSet, brief: Brief, edit scales: Scales) -> List<Kept> {
  var kept = List<Kept>(), problems = List<Problem>()
  for index, sheet in previous.sheets {
    if not sheet.is_locked { continue }
    {
      if brief.office.format != previous.brief.office.format
          or not check.is_sound(sheet, brief.office) {
        fail Conflict.limits
      }

      run = locate(sheet, brief)
      fix_scales(Kept { run, sheet }, brief, edit scales)
      kept.push(Kept { run, sheet })
    } catch conflict {
      problems.push(:locked(index, conflict))
    }
  }

  refuse_if_any(problems)
  kept
}

fn locate(sheet: Sheet, brief: Brief) -> Run {
  figures = brief.figures
  positions =
    sheet.figures().map(figure => figures.find(figure) else fail Conflict.edited(figure.number))
  run = Run { start: positions[0], end: positions[positions.size - 1] + 1 }
  for figure in figures[run.start..run.end] {
    if not sheet.has(figure.id) { fail Conflict.intruder(figure.number) }
  }

  for bundle in bundles_of(brief) {
    if bundle.start < run.start < bundle.end or bundle.start < run.end < bundle.end {
      fail Conflict.shared_sheet(figures[bundle.start].number, figures[bundle.end - 1].number)
    }
  }

  run
}

fn fix_scales(kept: Kept, brief: Brief, edit scales: Scales) {
  for offset, placed in kept.sheet.placements {
    position = kept.run.start + offset
    if not scales.fix(position, placed.scale) {
      group = scales.group_of(position)
      fail Conflict.shared_scale(
        placed.figure.number,
        placed.scale,
        brief.figures[group.cause].number,
        group.range.least,
      )
    }
  }
}
