import random
import ../rules/brief { Link }
import ../rules/examples { drawn, fixed_at, half }
import ../rules/figure { Figure }
import ../rules/problem { Refusal }
import ./arrange { arrange }
import ./briefs { likely_brief, summary, varied_brief, varied_figure }
import ./plain_model

// Locks the middle one of three sheets, changes the brief, and redoes the rest.
fn redone(change: fn(edit Brief)) -> Text {
  var brief = Brief { figures: ["1", "2", "3", "4", "5", "6"].map(half) }
  {
    var set = arrange(brief)
    set.set_locked(1, true)
    change(edit brief)
    summary(arrange(brief, previous: set))
  } catch refusal {
    refusal.problems.map(problem => problem.explain()).join(" ")
  }
}

test "a late figure flows round a locked sheet" {
  expect redone(it => it.figures.insert(2, half("2A")))
    == "1@100 2@100 | 2A@100 | 3@100 4@100 | 5@100 6@100"
}

test "a redo can't resize or remove a locked figure, or put another between two" {
  edited = "Sheet 2 is locked, and this would change FIG. 4 on it."
  expect redone(it => it.figures[3].width = 100.0) == edited
  expect redone(it => it.figures.retain(figure => figure.id != 4)) == edited
  expect redone(it => it.figures.insert(3, half("3A")))
    == "Sheet 2 is locked, and FIG. 3A would come between two of its figures."
}

test "what never prints can be changed on a locked sheet" {
  expect redone(it => {
    it.figures[3] = Figure { ..it.figures[3], title: "Latch", kind: :graph, stays_upright: true }
  }) == "1@100 2@100 | 3@100 4@100 | 5@100 6@100"
}

test "a figure on a locked sideways sheet can't be told to stay upright" {
  var brief = Brief { figures: [drawn("1", 250.0, 100.0)] }
  var set = arrange(brief)
  set.set_locked(0, true)
  brief.figures[0].stays_upright = true
  expect arrange(brief, previous: set) fails Refusal { problems: [:locked(0, :edited(_))] }
}

test "a locked figure can be fixed at the scale that it has, and at no other" {
  expect redone(it => it.figures[3].fixed_scale = 100) == "1@100 2@100 | 3@100 4@100 | 5@100 6@100"
  expect redone(it => it.figures[3].fixed_scale = 90)
    == "Sheet 2 is locked, and FIG. 4 would go from 100% to a fixed 90%."
  expect redone(it => {
    it.figures[0].fixed_scale = 90
    it.links.push(Link { bond: :scale, ids: [1, 4] })
  })
    == "Sheet 2 is locked, and has FIG. 4 at 100%. That shares a scale with FIG. 1, which is fixed at 90%."
}

test "a locked figure keeps its scale when that's no longer fixed, even above the largest" {
  var brief = Brief { figures: [fixed_at(120, half("1"))] }
  var set = arrange(brief)
  set.set_locked(0, true)
  brief.figures[0].fixed_scale = none
  cleared = arrange(brief, previous: set)
  expect summary(cleared) == "turned 1@120" and not cleared.sheets[0].needs_approval()
}

test "limits can change as long as the locked sheets look the same and comply" {
  refusal = "Sheet 2 is locked, and these limits would change it."
  expect redone(it => it.office.format.left = 20.0) == refusal
  expect redone(it => it.office.min_lettering = 4.1) == refusal
  expect redone(it => it.office.gap = 8.1) == refusal
  expect redone(it => it.office.largest_scale = 90) == "1@90 2@90 | 3@100 4@100 | 5@90 6@90"
}

test "a link can't pull a figure onto a locked sheet, or across one" {
  expect redone(it => it.links.push(Link { bond: :sheet, ids: [4, 5] }))
    == "Sheet 2 is locked, and FIGS. 4 to 5 would have to share a sheet."
  expect redone(it => it.links.push(Link { bond: :sheet, ids: [2, 5] }))
    == "Sheet 2 is locked, and FIGS. 2 to 5 would have to share a sheet."
}

test "a late figure takes the scale of a locked one that it's linked to" {
  expect redone(it => {
    it.office.largest_scale = 90
    it.links.push(Link { bond: :scale, ids: [3, 6] })
  }).ends_with("5@90 6@100")

  expect redone(it => {
    it.figures.push(drawn("7", 50.0, 50.0, lettering: 2.0))
    it.links.push(Link { bond: :scale, ids: [3, 7] })
  })
    == "Sheet 2 is locked, and has FIG. 3 at 100%. That shares a scale with FIG. 7, which needs 160%."
}

test "a lock is blamed for views that would share a sheet at a smaller scale" {
  expect redone(it => {
    it.figures[5].height = 150.0
    it.links = [Link { bond: :sheet, ids: [5, 6] }, Link { bond: :scale, ids: [3, 6] }]
  })
    == "Sheet 2 is locked, and has FIG. 3 at 100%. FIG. 6 shares that scale, which is too large for its own sheet."
}

test "a lock is blamed when a late figure crowds views that share a sheet and its scale" {
  var brief = likely_brief(583983370, 12)
  var set = arrange(brief)
  set.set_locked(0, true)
  brief.figures.insert(4, drawn("4A", 90.0, 120.0))
  expect arrange(brief).sheets.size == 3
  expect arrange(brief, previous: set) fails Refusal {
    problems: [:locked(0, :clash(:no_room(..)))],
  }
}

test "a locked sheet survives any late figure" (seed: u32, choice: u8, after: u8) {
  var brief = likely_brief(seed, 12)
  var set = arrange(brief) catch _ { return }
  index = Int(choice) % set.sheets.size
  set.set_locked(index, true)
  number = 1 + Int(after) % 12
  brief.figures.insert(number, drawn("{number}A", 90.0, 120.0))
  later = arrange(brief, previous: set) catch refusal {
    expect refusal.problems.all(
      it => it is :crowded(..) | :locked(_, :clash(:intruder(_) | :no_room(..)))
    )
    expect plain_model.fewest_sheets(brief, previous: set) is none
    return
  }

  expect later.sheets.filter(sheet => sheet.is_locked) == [set.sheets[index]]
}

test "the unlocked figures take as few sheets as the locks allow, under any limits" (seed: u32) {
  var dice = random.new(seed), brief = varied_brief(edit dice, 12)
  var set = arrange(brief) catch _ { return }
  for index in 0..set.sheets.size { set.set_locked(index, dice.below(3) == 0) }
  after = dice.below(12)
  late = varied_figure(edit dice, "{brief.figures[after].number.whole}Z", brief.office)
  brief.figures.insert(after + 1, late)
  count = some(Int(arrange(brief, previous: set).sheets.size)) catch _ { none }
  expect count == plain_model.fewest_sheets(brief, previous: set)
}
