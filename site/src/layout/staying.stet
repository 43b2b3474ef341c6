// Chooses the locked sheets that stay through an amendment. Each is first tried by itself. Those
// that pass can then only get in each other's way through the scales that they hold.
import ../rules/amendment { Amendment, Cause, Reopening }
import ../rules/brief { Brief }
import ../rules/drawing_set { DrawingSet }
import ../rules/figure { Scale }
import ../rules/problem { Clash }
import ./in_place { amend_in_place }
import ./kept { Kept }
import ./locks { blame_hold }
import ./runs { Run, bundles_of, fits }
import ./scales { Scales }

// Some of the locked sheets, by their places in the previous set, in order.
type Choice = List<Size>

// Every bundle of the brief has to fit at its least scales, so that to reopen everything would
// work.
pub fn keep_most(
  previous: DrawingSet,
  brief: Brief,
  edit scales: Scales,
) -> (List<Kept>, Amendment) {
  var able = Map<Size, Kept>(), reopened = List<Reopening>()
  for index, sheet in previous.sheets {
    if not sheet.is_locked { continue }
    {
      kept = amend_in_place(sheet, previous.brief.office.format, brief)
      var alone = copy scales
      kept.hold_scales(brief, edit alone) catch clash { fail Cause.clash(clash) }
      able[index] = kept
    } catch cause {
      reopened.push(Reopening { index, cause })
    }
  }

  var search = Search(brief, scales, able)
  staying = search.best_of(able.keys())
  for index in staying {
    able[index].hold_scales(brief, edit scales) catch _ { panic("their scales agree") }
  }

  for index in able.keys().filter(it => not staying.has(it)) {
    reopened.push(Reopening { index, cause: :clash(search.why_not(index, staying, scales)) })
  }

  in_place = staying.filter(index => not able[index].sheet.looks_like(previous.sheets[index]))

  // A new number can take a sheet past others.
  kept = staying.map(index => able[index]).sorted_by(it => it.run.start)
  (kept, Amendment { in_place, reopened: reopened.sorted_by(it => it.index) })
}

type Search {
  brief: Brief,
  unheld: Scales,
  bundles: List<Run>,
  able: Map<Size, Kept>,
  // For each sheet, the scale at which it holds each of its groups.
  held_by: Map<Size, Map<Int, Scale>>,
  // Each has the sheets that hold some scale in one bundle.
  ties: List<Choice> = [],
  known: Map<Choice, Choice> = Map(),
}

fn Search.new(brief: Brief, unheld: Scales, able: Map<Size, Kept>) -> Search {
  var held_by = Map<Size, Map<Int, Scale>>()
  for index, kept in able {
    held_by[index] = Map.of(kept.holds(), it => (unheld.group_index(it.position), it.scale))
  }

  bundles = bundles_of(brief)
  ties = bundles.map(bundle => {
    groups = List.filled_by(bundle.end - bundle.start, at => unheld.group_index(bundle.start + at))
    able.keys().filter(index => groups.any(group => held_by[index].has(group)))
  })

  Search {
    brief,
    unheld,
    bundles,
    able,
    held_by,
    ties: Set.of(ties.filter(it => it.size > 1)).keys(),
  }
}

// The most of these sheets that can stay together, and of equally many, those with the earliest.
fn Search.best_of(edit self, sheets: Choice) -> Choice {
  if @known.get(sheets) is some(best) { return best }
  ways = @ways_out(sheets) else return sheets

  // To settle unrelated clashes together would take a try for each combination of them.
  parts = @unrelated_parts(sheets)
  best = if parts.size > 1 {
    parts.flat_map(part => @best_of(part)).sorted()
  } else {
    ways.map(way => @best_of(way)).min_by(it => (-it.size, it)) else panic("a clash has a way out")
  }

  @known[sheets] = best
  best
}

// Returns none if the sheets can all stay. Otherwise it finds one clash among them, and each way to
// end that. Any of the sheets that could stay together are all within one of those ways.
fn Search.ways_out(self, sheets: Choice) -> List<Choice>? {
  var scales = copy @unheld
  for index in sheets {
    refused = scales.hold(@able[index].holds()) else continue
    group = scales.group_index(refused.position)
    wanted = Set.of(sheets.filter_map(it => @held_by[it].get(group))).keys()
    return wanted.map(scale => sheets.filter(it => (@held_by[it].get(group) else scale) == scale))
  }

  bundle = try @first_stuck(sheets, scales)
  var ways = List<Choice>()
  for position in bundle.start..bundle.end {
    if scales.group_of(position).range.least > @unheld.group_of(position).range.least {
      ways.push(sheets.filter(it => not @held_by[it].has(scales.group_index(position))))
    }
  }

  ways
}

// A bundle that's on none of these sheets, and doesn't fit at the scales that they hold.
fn Search.first_stuck(self, sheets: [Size], scales: Scales) -> Run? {
  @bundles.first_where(bundle => {
    scales.least(bundle.start, bundle.end) != @unheld.least(bundle.start, bundle.end)
      and not sheets.any(index => @able[index].run.has(bundle.start))
      and not fits(bundle, @brief, scales)
  })
}

fn Search.unrelated_parts(self, sheets: Choice) -> List<Choice> {
  var parts: List<Choice> = sheets.map(index => [index])
  for tie in @ties {
    merged = parts.filter(part => part.any(it => tie.has(it))).flat_map(part => part)
    if merged.is_empty() { continue }
    parts.retain(part => not part.any(it => tie.has(it)))
    parts.push(merged.sorted())
  }

  parts
}

// What would go wrong if this sheet stayed too. `held` has the scales of those that do stay.
fn Search.why_not(self, index: Size, staying: Choice, held: Scales) -> Clash {
  var scales = copy held
  @able[index].hold_scales(@brief, edit scales) catch clash { return clash }
  bundle = @first_stuck(staying + [index], scales) else panic("the sheet could have stayed")
  blame_hold(bundle, @brief, held, scales).clash
}
