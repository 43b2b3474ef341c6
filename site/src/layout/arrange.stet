// Proposes a set of sheets for a brief. It finds the fewest sheets with every figure as small as
// its lettering allows, and then lets the figures grow into the room that's left.
import ../rules/brief { Brief }
import ../rules/drawing_set { DrawingSet }
import ../rules/problem { Problem, refuse_if_any }
import ../rules/sheet { Sheet }
import ./compose { Design }
import ./runs { Run, choose_runs }
import ./scales { Scales }

// The brief's figures have to be sorted by number.
pub fn arrange(brief: Brief) -> DrawingSet {
  claim if succeeds { result.brief == brief }

  DrawingSet.checked(brief, propose(brief)) else panic("the proposed sheets break a promise")
}

fn propose(brief: Brief) -> List<Sheet> {
  refuse_if_any(contradictions(brief))
  scales = Scales(brief)
  fill(brief, choose_runs(brief, scales), scales)
}

fn contradictions(brief: Brief) -> List<Problem> {
  var problems = List<Problem>()
  if brief.office.format.caption_height < brief.office.min_lettering {
    problems.push(:small_captions)
  }

  for position in 1..brief.figures.size {
    number = brief.figures[position].number
    if number == brief.figures[position - 1].number { problems.push(:number_taken(number)) }
  }

  problems
}

// Makes a sheet of each run, with its figures as large as they can be.
fn fill(brief: Brief, runs: [Run], least: Scales) -> List<Sheet> {
  (figures, office) = (brief.figures, brief.office)
  designs = runs.map(
    run => Design.best(figures[run.start..run.end], least.ranges(run.start, run.end), office)
  )

  var scales = copy least
  scales.grow((trial, position) => {
    index = runs.partition_point(run => run.end <= position)
    Run { start, end } = runs[index]
    designs[index].holds(figures[start..end], trial.least(start, end), office)
  })

  List.filled_by(runs.size, index => {
    Run { start, end } = runs[index]
    designs[index].sheet(figures[start..end], scales.least(start, end), office)
  })
}
