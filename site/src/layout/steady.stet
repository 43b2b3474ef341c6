// Every sheet that changes has to be looked at again. So of the ways to use the fewest sheets, this
// picks one that leaves alone those that people have already seen.
import ../rules/brief { Brief }
import ../rules/check
import ../rules/drawing_set { DrawingSet }
import ../rules/links
import ./kept { Kept }
import ./runs { Run, choose_runs, fits }
import ./scales { Scales }

// Chooses the runs, and adds to `kept` each sheet of the baseline that can stay as it was.
pub fn choose_steadily(
  brief: Brief,
  baseline: DrawingSet,
  edit scales: Scales,
  edit kept: List<Kept>,
) -> List<Run> {
  locked = kept.map(it => it.run)
  released = released_positions(baseline.brief, brief, scales)
  seen = seen_sheets(baseline, brief)
    .filter(it => not released.any(position => it.run.has(position)))
    .filter(it => not locked.has(it.run) and with_scales_of(it, scales) is not none)
  favoured = seen.map(it => it.run)
  var runs = choose_runs(brief, scales, locked, favoured)

  // To shrink a shared scale would change every sheet that has it, so that's only done if it has to
  // be.
  held = with_shared_scales_of(seen, scales)
  if held != scales {
    steadier = choose_runs(brief, held, locked, favoured) catch _ { [] }
    if steadier.size == runs.size { (runs, scales) = (steadier, held) }
  }

  for candidate in seen.filter(it => runs.has(it.run)) {
    trial = with_scales_of(candidate, scales) else continue
    affected =
      runs.filter(run => trial.least(run.start, run.end) != scales.least(run.start, run.end))
    if affected.all(run => fits(run, brief, trial)) {
      scales = trial
      kept.push(candidate)
    }
  }

  runs
}

// New limits are a reason to look at every unlocked sheet afresh.
fn seen_sheets(baseline: DrawingSet, brief: Brief) -> List<Kept> {
  if baseline.brief.office != brief.office { return [] }
  settled = baseline.sheets.filter(
    sheet => not sheet.placements.any(it => was_freed(it.figure.id, baseline.brief, brief))
  )
  settled.filter(check.reads_plainly).filter_map(sheet => Kept.seen(sheet, brief))
}

// Whoever unlinks a figure's scale from another's expects it to find its own.
fn was_freed(id: Int, before: Brief, after: Brief) -> Bool {
  links.partners(before, :scale, id).any(partner => {
    after.figures.any(it => it.id == partner.id)
      and not links.partners(after, :scale, id).any(it => it.id == partner.id)
  })
}

// So does whoever clears a fixed scale, for that figure and those that share its scale. If a lock
// or another figure still holds them, there's nothing to find.
fn released_positions(before: Brief, after: Brief, scales: Scales) -> List<Int> {
  were_fixed = Set.of(before.figures.filter(it => it.fixed_scale is not none).map(it => it.id))
  scales.groups
    .filter(
      group => not group.is_fixed and group.members.any(it => were_fixed.has(after.figures[it].id))
    )
    .flat_map(group => group.members)
}

fn with_scales_of(kept: Kept, scales: Scales) -> Scales? {
  var fixed = scales
  for offset, placed in kept.sheet.placements {
    position = kept.run.start + offset
    if placed.scale > scales.group_of(position).range.most
        or not fixed.fix(position, placed.scale) {
      return none
    }
  }

  fixed
}

// If two of the sheets disagree about a group's scale, the first one wins.
fn with_shared_scales_of(seen: [Kept], scales: Scales) -> Scales {
  var held = scales
  for kept in seen {
    for offset, placed in kept.sheet.placements {
      position = kept.run.start + offset
      if not scales.group_of(position).members.all(it => kept.run.has(it)) {
        _ = held.fix(position, placed.scale)
      }
    }
  }

  held
}
