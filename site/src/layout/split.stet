// Divides a row of items among as few sheets as possible. `reach[i]` is the furthest that a sheet
// which starts at item `i` can end.

// A split is the place where each sheet starts, and then the end of the row.
spec fn is_split(cuts: [Int], reach: [Int]) -> Bool {
  cuts.size > 0 and cuts[0] == 0 and cuts[cuts.size - 1] == reach.size and every k in 1..cuts.size {
    0 <= cuts[k - 1] < reach.size and cuts[k - 1] < cuts[k] <= reach[cuts[k - 1]]
  }
}

// The best way on from an item: where its sheet ends, and what that and all the rest cost.
data Step { end: Int, sheets: Int, penalty: Int }

spec fn is_best_at(steps: [Step], reach: [Int], start: Int) -> Bool {
  step = steps[start]
  start < step.end <= reach[start]
    and step.sheets == steps[step.end].sheets + 1
    and every end in start + 1..=reach[start] { step.sheets <= steps[end].sheets + 1 }
}

spec fn are_best(steps: [Step], reach: [Int]) -> Bool {
  steps.size == reach.size + 1 and steps[reach.size].sheets == 0 and every start in 0..reach.size {
    reach[start] <= reach.size and is_best_at(steps, reach, start)
  }
}

// Of the splits with the fewest sheets, returns the one whose sheets have the least `penalty`.
pub fn split(reach: [Int], penalty: fn(Int, Int) -> Int) -> List<Int> {
  require every start, end in reach { start < end <= reach.size }
  claim is_split(result, reach)
  claim every other: List<Int> {
    if is_split(other, reach) { result.size <= other.size }
  }

  steps = best_steps(reach, penalty)
  var cuts: List<Int> = [0], at = 0
  while at < reach.size {
    invariant cuts.size - 1 + steps[at].sheets == steps[0].sheets

    at = steps[at].end
    cuts.push(at)
  }

  prove every other: List<Int> {
    if is_split(other, reach) { steps[0].sheets < other.size }
  } by {
    if is_split(other, reach) { never_ahead(other, other.size - 1, steps, reach) }
  }

  cuts
}

fn best_steps(reach: [Int], penalty: fn(Int, Int) -> Int) -> List<Step> {
  require every start, end in reach { start < end <= reach.size }
  claim are_best(result, reach)

  var steps = List.filled(reach.size + 1, Step { end: reach.size, sheets: 0, penalty: 0 })
  for start in reverse 0..reach.size {
    steps[start] = best_step(steps, start, reach[start], penalty)
  }

  steps
}

fn best_step(steps: [Step], start: Int, furthest: Int, penalty: fn(Int, Int) -> Int) -> Step {
  require 0 <= start < furthest < steps.size
  claim start < result.end <= furthest and result.sheets == steps[result.end].sheets + 1
  claim every end in start + 1..=furthest { result.sheets <= steps[end].sheets + 1 }

  var best = steps[furthest].preceded(furthest, penalty(start, furthest))
  for end in start + 1..furthest {
    step = steps[end].preceded(end, penalty(start, end))
    if (step.sheets, step.penalty) < (best.sheets, best.penalty) { best = step }
  }

  best
}

// The step that reaches this one, at `end`, with one more sheet.
fn Step.preceded(self, end: Int, penalty: Int) -> Step {
  Step { end, sheets: @sheets + 1, penalty: @penalty + penalty }
}

// After `k` sheets, no split is further on than the best steps would be.
proof fn never_ahead(cuts: [Int], k: Int, steps: [Step], reach: [Int]) {
  require is_split(cuts, reach) and are_best(steps, reach) and 0 <= k < cuts.size
  claim steps[0].sheets <= k + steps[cuts[k]].sheets

  if k > 0 { never_ahead(cuts, k - 1, steps, reach) }
}

expect split([], (_, _) => 0) == [0]

test "a shorter first sheet is taken when that saves one later" {
  expect split([2, 4, 3, 4], (_, _) => 0) == [0, 1, 4]
}

test "the penalty breaks ties, and never adds a sheet" {
  expect split([3, 4, 4, 4], (start, end) => (end - start).pow(2)) == [0, 2, 4]
}
