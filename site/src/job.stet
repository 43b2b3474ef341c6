// One application's drawings: the current set, and the one that its changes are measured from.
import json { Json }
import ./layout/arrange { amend, arrange }
import ./rules/amendment { Amendment }
import ./rules/brief { Brief }
import ./rules/changes { Change, changes_between }
import ./rules/drawing_set { DrawingSet }
import ./rules/figure { Figure }
import ./rules/problem { Problem }
import ./rules/promises
import ./rules/sheet { Sheet }

pub type Job {
  pub title: Text = "",
  pub readonly set: DrawingSet = DrawingSet.empty(),
  pub readonly baseline: DrawingSet? = none,
}

pub Job is Json

pub fn Job.new(title: Str = "") -> Job { Job { title } }

// Takes a new brief, and redoes the sheets that aren't locked.
pub fn Job.redo(edit self, brief: Brief) {
  claim if fails { identical(self, old self) }
  claim if succeeds { @set.brief == brief and promises.keeps_locks(old @set, @set) }
  claim if succeeds {
    every sheet in @set.sheets {
      promises.reads_plainly(sheet)
        or any was in old @set.sheets { promises.is_untouched(was, sheet) }
    }
  }

  claim @baseline == old @baseline

  @set = arrange(brief, previous: @set, baseline: @baseline else DrawingSet.empty())
}

// `job` is what the amendment would make, and `obstacles` are the locks that call for it.
pub data Offer { job: Job, amendment: Amendment, obstacles: List<Problem> }

pub type Outcome = ready(Job) | offered(Offer) | refused(List<Problem>)

// What `redo` would make of this job, or an amendment if only locks are in the way.
pub fn Job.outcome_of(self, brief: Brief) -> Outcome {
  claim if result is :ready(job) {
    job.set.brief == brief and promises.keeps_locks(@set, job.set) and job.baseline == @baseline
  }

  claim if result is :offered(offer) {
    offer.job.set.brief == brief
      and promises.amends_as_told(@set, offer.job.set, offer.amendment)
      and offer.job.baseline == @baseline
  }

  var next = self
  next.redo(brief) catch refusal {
    obstacles = refusal.problems
    if not obstacles.any(it => it is :locked(..)) { return :refused(obstacles) }
    (set, amendment) = amend(
      brief,
      @set,
      baseline: @baseline else DrawingSet.empty(),
    ) catch deeper {
      return :refused(deeper.problems)
    }

    return :offered(Offer { job: Job { ..self, set }, amendment, obstacles })
  }

  :ready(next)
}

// A first lock means that the attorney has seen the set, so changes are tracked from then on.
pub fn Job.set_locked(edit self, index: Size, is_locked: Bool) {
  claim @set.brief == old @set.brief and @set.sheets.size == old @set.sheets.size
  claim every at, sheet in old @set.sheets {
    @set.sheets[at]
      == if at == index { Sheet { ..sheet, is_locked, approved: none } } else { sheet }
  }

  claim @baseline == if is_locked and old @baseline is none { some(@set) } else { old @baseline }

  @set.set_locked(index, is_locked)
  if is_locked and @baseline is none { @track_from_here() }
}

pub fn Job.track_from_here(edit self) {
  claim @set == old @set and @baseline == @set

  @baseline = @set
}

pub fn Job.changes(self) -> List<Change> {
  claim if @baseline is some(before) {
    every index in 0..@set.sheets.size {
      result.any(change => change.index() == index)
        == not promises.is_unchanged(before, @set, index)
    }
  }

  changes_between(@baseline else return [], @set)
}

// The baseline or a link may still name a figure that has gone, and a new one mustn't be taken for
// that. `pending` has any figures that are about to be added.
pub fn Job.unused_id(self, pending: [Figure] = []) -> Int {
  claim never panics
  claim every figure in @set.brief.figures { figure.id != result }
  claim every figure in pending { figure.id != result }
  claim every link in @set.brief.links { not link.ids.has(result) }
  claim if @baseline is some(before) {
    every figure in before.brief.figures { figure.id != result }
  }

  var ids = @set.brief.links.flat_map(link => link.ids)
  ids.append(@set.brief.figures.map(figure => figure.id))
  ids.append(pending.map(figure => figure.id))
  if @baseline is some(before) { ids.append(before.brief.figures.map(figure => figure.id)) }

  // A job that was edited by hand may have no room above its highest id.
  (ids.max() else 0).checked_add(1) else lowest_missing(ids)
}

fn lowest_missing(ids: [Int]) -> Int {
  claim not ids.has(result)

  sorted = ids.sorted()
  var missing = 1
  for at, id in sorted {
    invariant every passed in sorted[..at] { passed != missing }

    if id == missing { missing += 1 }
  }

  missing
}
