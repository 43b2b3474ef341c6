// Proposes a set of sheets for a brief. It finds the fewest sheets with every figure as small as
// its lettering or its fixed scale allows, and then lets the figures grow into the room that's
// left.
import ../rules/amendment { Amendment }
import ../rules/brief { Brief }
import ../rules/check
import ../rules/drawing_set { DrawingSet }
import ../rules/problem { Problem, refuse_if_any }
import ../rules/promises
import ../rules/sheet { Sheet }
import ./compose { Design }
import ./kept { Kept }
import ./locks { keep_locked }
import ./runs { Run, bundles_of, choose_runs, misfits }
import ./scales { Scales }
import ./staying { keep_most }
import ./steady { choose_steadily }

// The brief's figures have to be sorted by number. The sheets that are locked in `previous` stay,
// and those of `baseline` stay where that costs nothing.
pub fn arrange(
  brief: Brief,
  previous: DrawingSet = DrawingSet.empty(),
  baseline: DrawingSet = DrawingSet.empty(),
) -> DrawingSet {
  claim if succeeds {
    result.brief == brief and promises.keeps_locks(previous, result)
  }

  claim if succeeds {
    every sheet in result.sheets {
      promises.reads_plainly(sheet)
        or any was in previous.sheets { promises.is_untouched(was, sheet) }
    }
  }

  set = DrawingSet.checked(brief, propose(brief, previous, baseline))
    else panic("the proposed sheets break a promise")
  if not check.keeps_locks(previous, set) { panic("the proposal changes a locked sheet") }
  for sheet in set.sheets {
    if not check.reads_plainly(sheet)
        and not previous.sheets.any(was => check.is_untouched(was, sheet)) {
      panic("a proposed sheet could be misread")
    }
  }

  set
}

// Like `arrange`, but it amends the locked sheets that are in the way, and reopens as few as it
// can. It only refuses a brief that couldn't be arranged with nothing locked.
pub fn amend(
  brief: Brief,
  previous: DrawingSet,
  baseline: DrawingSet = DrawingSet.empty(),
) -> (DrawingSet, Amendment) {
  claim if succeeds {
    result.0.brief == brief and promises.amends_as_told(previous, result.0, result.1)
  }

  refuse_if_any(contradictions(brief))
  var scales = Scales(brief)
  refuse_if_any(bundles_of(brief).flat_map(bundle => misfits(bundle, brief, scales)))
  (staying, amendment) = keep_most(previous, brief, edit scales)
  var kept = staying
  runs = choose_steadily(brief, baseline, edit scales, edit kept)
  set = DrawingSet.checked(brief, fill(brief, runs, scales, kept))
    else panic("the amended sheets break a promise")
  if not check.amends_as_told(previous, set, amendment) {
    panic("the amendment isn't as it's told")
  }

  (set, amendment)
}

// How many sheets the set would have if it were redone, which is quicker to find than the sheets.
pub fn fewest_sheets(set: DrawingSet) -> Int {
  {
    var scales = Scales(set.brief)
    locked = keep_locked(set, set.brief, edit scales).map(it => it.run)
    choose_runs(set.brief, scales, locked, []).size
  } catch _ {
    // A file that was laid out by hand may be valid, and yet not be one that this could propose.
    set.sheets.size
  }
}

fn propose(brief: Brief, previous: DrawingSet, baseline: DrawingSet) -> List<Sheet> {
  refuse_if_any(contradictions(brief))
  var scales = Scales(brief)
  var kept = keep_locked(previous, brief, edit scales)
  runs = choose_steadily(brief, baseline, edit scales, edit kept)
  fill(brief, runs, scales, kept)
}

fn contradictions(brief: Brief) -> List<Problem> {
  var problems = List<Problem>()
  if brief.office.format.caption_height < brief.office.min_lettering {
    problems.push(:small_captions)
  }

  for position in 1..brief.figures.size {
    number = brief.figures[position].number
    if number == brief.figures[position - 1].number { problems.push(:number_taken(number)) }
  }

  problems
}

// Makes a sheet of each run that isn't kept, with its figures as large as they can be.
fn fill(brief: Brief, all_runs: [Run], least: Scales, kept: [Kept]) -> List<Sheet> {
  (figures, office) = (brief.figures, brief.office)
  runs = all_runs.filter(run => not kept.any(it => it.run == run))
  designs = runs.map(run => {
    Design.best(figures[run.start..run.end], least.ranges(run.start, run.end), office)
  })

  // The scales on a kept sheet are held, so any figure that grows is in one of these runs.
  var scales = copy least
  scales.grow((trial, position) => {
    index = runs.partition_point(run => run.end <= position)
    Run { start, end } = runs[index]
    designs[index].holds(figures[start..end], trial.least(start, end), office)
  })

  fresh = List.filled_by(runs.size, index => {
    Run { start, end } = runs[index]
    designs[index].sheet(figures[start..end], scales.least(start, end), office)
  })

  (fresh + kept.map(it => it.sheet)).sorted_by(sheet => sheet.placements[0].figure.number.rank())
}
