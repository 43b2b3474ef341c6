// Fits the locked sheets into a new brief, or says how the brief would disturb them.
import ../rules/brief { Brief }
import ../rules/check
import ../rules/drawing_set { DrawingSet }
import ../rules/problem { Clash, Conflict, Problem, refuse_if_any }
import ./kept { Kept }
import ./runs { Run, fits, free_bundles, misfits }
import ./scales { Scales }

// A locked sheet also holds the scale of every figure that's linked to one of its own.
pub fn keep_locked(previous: DrawingSet, brief: Brief, edit scales: Scales) -> List<Kept> {
  unheld = copy scales
  var kept = List<Kept>(), problems = List<Problem>()
  for index, sheet in previous.sheets {
    if not sheet.is_locked { continue }
    {
      if brief.office.format != previous.brief.office.format
          or not check.is_sound(sheet, brief.office) {
        fail Conflict.limits
      }

      found = Kept.locked(sheet, brief)
      found.hold_scales(brief, edit scales) catch clash { fail Conflict.clash(clash) }
      kept.push(found)
    } catch conflict {
      problems.push(:locked(index, conflict))
    }
  }

  refuse_if_any(problems)

  // A lock is only blamed for figures that would fit without it.
  stuck = free_bundles(brief, kept.map(it => it.run)).filter(it => not fits(it, brief, scales))
  refuse_if_any(stuck.flat_map(bundle => misfits(bundle, brief, unheld)))
  refuse_if_any(stuck.map(bundle => {
    Blame { holder_id, clash } = blame_hold(bundle, brief, unheld, scales)
    index = previous.sheets.find_where(it => it.has(holder_id)) else panic("it's on a locked sheet")
    Problem.locked(index, :clash(clash))
  }))

  kept
}

// The figure with this id is on a locked sheet, and holds a scale that's too large for others.
pub data Blame { holder_id: Int, clash: Clash }

// The bundle has to fit at the `unheld` scales, and not at the `held` ones.
pub fn blame_hold(bundle: Run, brief: Brief, unheld: Scales, held: Scales) -> Blame {
  for position in bundle.start..bundle.end {
    group = held.group_of(position)
    if group.range.least == unheld.group_of(position).range.least { continue }
    holder = brief.figures[group.cause]
    return Blame {
      holder_id: holder.id,
      clash: :no_room(holder.number, group.range.least, brief.figures[position].number),
    }
  }

  panic("a lock has raised one of the bundle's scales")
}
