// Every sheet that changes has to be looked at again. So of the ways to use the fewest sheets, this
// picks one that leaves alone those that people have already seen.
import ../rules/brief { Brief }
import ../rules/check
import ../rules/drawing_set { DrawingSet }
import ../rules/links
import ./kept { Kept }
import ./runs { Run, choose_runs, fits }
import ./scales { Scales }

// Chooses the runs, and adds to `kept` each sheet of the baseline that can stay as it was.
pub fn choose_steadily(
  brief: Brief,
  baseline: DrawingSet,
  edit scales: Scales,
  edit kept: List<Kept>,
) -> List<Run> {
  locked = kept.map(it => it.run)
  released = released_positions(baseline.brief, brief, scales)
  seen = seen_sheets(baseline, brief)
    .filter(it => not released.any(position => it.run.has(position)))
    .filter(it => not locked.has(it.run) and with_scales_of(it, scales) is not none)
  favoured = seen.map(it => it.run)
  var runs = choose_runs(brief, scales, locked, favoured)

  // To shrink a shared scale would change every sheet that has it, so that's only done if it has to
  // be.
  held = with_shared_scales_of(seen, scales)
  if held != scales {
    steadier = choose_runs(brief, held, locked, favoured) catch _ { [] }
    if steadier.size == runs.size { (runs, scales) = (steadier, held) }
  }

  for candidate in seen.filter(it => runs.has(it.run)) {
    trial = with_scales_of(candidate, scales) else continue
    affected =
      runs.filter(run => trial.least(run.start, run.end) != scales.least(run.start, run.end))
    if affected.all(run => fits(run, brief, trial)) {
      scales = trial
      kept.push(candidate)
    }
  }

  runs
}

// New limits are a reason to look at every unlocked sheet afresh.
fn seen_sheets(baseline: DrawingSet, brief: Brief) -> List<Kept> {
  if baseline.brief.office != brief.office { return [] }
  settled = baseline.sheets.filter(
    sheet => not sheet.placements.any(it => was_freed(it.figure.id, baseline.brief, brief))
  )
  settled.filter(check.reads_plainly).filter_map(sheet => Kept.seen(sheet, brief))
}

// Whoever unlinks a figure's scale from another's expects it to find its own.
fn was_freed(id: Int, before: Brief, after: Brief) -> Bool {
  links.partners(before, :scale, id).any(partner => {
    after.figures.any(it => it.id == partner.id)
      and not links.partners(after, :scale, id).any(it => it.id == partner.id)
  })
}

// So does whoever clears a fixed scale, for that figure and those that share its scale. If a lock
// holds that scale, or another of them is still fixed, there's nothing to find.
fn released_positions(before: Brief, after: Brief, scales: Scales) -> List<Int> {
  were_fixed = Set.of(before.figures.filter(it => it.fixed_scale is not none).map(it => it.id))
  scales.groups
    .filter(
      group => group.basis is :lettering
        and group.members.any(it => were_fixed.has(after.figures[it].id))
    )
    .flat_map(group => group.members)
}

// A lock may hold a scale that's above the largest, but a sheet that has only been seen may not.
fn with_scales_of(seen: Kept, scales: Scales) -> Scales? {
  holds = seen.holds()
  if holds.any(it => it.scale > scales.group_of(it.position).range.most) { return none }
  var held = scales
  if held.hold(holds) is none { held } else { none }
}

// Holds just the scales that reach beyond their own sheet, and each by itself. If two of the sheets
// disagree about one, the first wins.
fn with_shared_scales_of(seen: [Kept], scales: Scales) -> Scales {
  var held = scales
  for kept in seen {
    for wanted in kept.holds() {
      is_shared = scales.group_of(wanted.position).members.any(it => not kept.run.has(it))
      if is_shared { _ = held.hold([wanted]) }
    }
  }

  held
}
