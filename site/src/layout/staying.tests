import ../rules/brief { Link }
import ../rules/check
import ../rules/editing
import ../rules/examples { drawn }
import ../rules/figure { Figure, Number }
import ../rules/geometry { Length }
import ../rules/links
import ../rules/office { Office }
import ../rules/problem { Refusal }
import ../rules/sheet { Sheet }
import ./arrange { amend, arrange }
import ./briefs { summary }

fn all_locked(brief: Brief) -> DrawingSet {
  var set = arrange(brief) catch _ { panic("the figures can't be arranged") }
  for index in 0..set.sheets.size { set.set_locked(index, true) }
  set
}

// The sheets, then the old numbers of those amended in place, and then each that's reopened.
fn amended(set: DrawingSet, change: fn(edit Brief)) -> List<Text> {
  var brief = copy set.brief
  change(edit brief)
  (after, amendment) = amend(brief, set, baseline: set)
  [summary(after), amendment.in_place.map(index => "{index + 1}").join(" ")]
    + amendment.reopened.map(it => "{it.index + 1}: {it.cause.explain()}")
}

fn tall(label: Str, width: Length = 170.0) -> Figure { drawn(label, width, 240.0, lettering: 3.2) }

test "a sheet is reopened for a longer caption, only if there's no room for that" {
  late = Figure { ..tall("8"), id: 99 }
  tight =
    all_locked(Brief { figures: [tall("8"), tall("9", width: 19.5), tall("10", width: 142.5)] })
  expect amended(tight, it => editing.put_and_renumber(edit it, late))
    == ["8@100 | 9@100 | 10@100 | 11@100", "1", "2: the new caption “FIG. 10” would cross a margin"]
  roomy =
    all_locked(Brief { figures: [tall("8"), tall("9", width: 23.5), tall("10", width: 138.5)] })
  expect amended(roomy, it => editing.put_and_renumber(edit it, late))
    == ["8@100 | 9@100 | 10@100 11@100", "1 2"]
}

test "the check turns down an amendment that isn't as it's told" {
  set = all_locked(Brief { figures: [tall("1"), tall("2"), tall("3")] })
  figures: List<Figure> = [tall("1"), tall("2", width: 100.0), Figure { ..tall("4"), id: 3 }]
  (after, told) = amend(Brief { figures }, set)
  expect check.amends_as_told(set, after, told)
  expect not check.amends_as_told(set, after, Amendment { ..told, reopened: [] })
  expect not check.amends_as_told(set, after, Amendment { ..told, in_place: [] })
  var approved = copy after
  approved.set_locked(each(1, 2), true)
  expect not check.amends_as_told(set, approved, told)
}

test "a sheet stays locked when its new number takes it past others" {
  set = all_locked(Brief {
    figures: [drawn("1", 100.0, 100.0, lettering: 3.2), tall("2"), tall("4")],
  })

  expect amended(set, it => {
    editing.put(edit it, Figure { ..set.brief.figures[0], number: Number { whole: 5 } })
    it.figures.insert(0, drawn("1A", 100.0, 1.0))
  }) == ["1A@100 | 2@100 | 4@100 | 5@100", "1"]
}

// One figure to a sheet, each locked at its own scale. Any of them can be from 80% to 100%.
fn locked_at(scales: [Int]) -> DrawingSet {
  var sheets = List<Sheet>()
  for at, largest_scale in scales {
    figures: List<Figure> = [drawn("{at + 1}", 170.0, 240.0, lettering: 4.0)]
    sheets.append(copy all_locked(Brief { figures, office: Office { largest_scale } }).sheets)
  }

  DrawingSet.checked(Brief { figures: sheets.flat_map(it => it.figures()) }, sheets)
    else panic("they're sound")
}

fn link_all(edit brief: Brief) {
  links.join(edit brief, :scale, brief.figures.map(it => it.id))
}

test "a link takes the scale that the most locked sheets have" {
  expect amended(locked_at([100, 90, 90]), it => link_all(edit it)) == [
    "1@90 | 2@90 | 3@90",
    "",
    "1: has FIG. 1 at 100%. That shares a scale with FIG. 2, which is locked at 90%",
  ]
}

test "of scales that equally many locked sheets have, a link takes that of the earliest" {
  expect amended(locked_at([100, 90]), it => link_all(edit it))[0] == "1@100 | 2@100"
  expect amended(locked_at([85, 90, 100, 100, 90]), it => link_all(edit it))[0]
    == "1@90 | 2@90 | 3@90 | 4@90 | 5@90"
}

test "a link takes no locked scale at which one of its figures wouldn't fit, or couldn't be read" {
  expect amended(locked_at([100, 100, 90]), it => {
    it.figures.push(drawn("4", 185.0, 260.0, lettering: 4.0))
    link_all(edit it)
  })[0] == "1@90 | 2@90 | 3@90 | 4@90"

  expect amended(locked_at([90, 90, 100]), it => {
    it.figures.push(tall("4"))
    link_all(edit it)
  })[0] == "1@100 | 2@100 | 3@100 | 4@100"
}

test "a fixed scale reopens each sheet that has another, however many agree on that" {
  expect amended(locked_at([100, 100, 90]), it => {
    it.figures[0].fixed_scale = 90
    link_all(edit it)
  })
    == [
      "1@90 | 2@90 | 3@90",
      "",
      "1: FIG. 1 would go from 100% to a fixed 90%",
      "2: has FIG. 2 at 100%. That shares a scale with FIG. 1, which is fixed at 90%",
    ]
}

test "a figure that's fixed at its own scale can still be amended in place" {
  expect amended(locked_at([90, 100]), it => {
    (it.figures[0].fixed_scale, it.figures[1].fixed_scale) = (90, 100)
    it.figures[1].lettering = 3.5
  }) == ["1@90 | 2@100", "2"]
}

// A late pair that shares a sheet, and fits unless both are at 100%.
fn add_pair(edit brief: Brief, scale_of_first: Int, scale_of_second: Int) {
  ids = [Int(brief.figures.size) + 1, brief.figures.size + 2]
  for id in ids {
    brief.figures.push(drawn("{id}", 170.0, 120.0, lettering: 4.0))
  }

  links.join(edit brief, :sheet, ids)
  links.join(edit brief, :scale, [ids[0], scale_of_first])
  links.join(edit brief, :scale, [ids[1], scale_of_second])
}

test "one sheet that's in the way of two others is reopened in place of both" {
  expect amended(locked_at([100, 100, 100]), it => {
    add_pair(edit it, 1, 2)
    add_pair(edit it, 1, 3)
  })
    == [
      "1@91 | 2@100 | 3@100 | 4@91 5@100 | 6@91 7@100",
      "",
      "1: has FIG. 1 at 100%. FIG. 4 shares that scale, which is too large for its own sheet",
    ]
}

test "sixty sheets that clash in pairs, or all along a chain, are settled at once" {
  set = locked_at(List.filled(60, 100))
  var brief = copy set.brief
  is_chain = each(false, true)
  for id in 1..60 {
    if is_chain or id % 2 == 1 { add_pair(edit brief, id, id + 1) }
  }

  expect amend(brief, set).1.reopened.map(it => it.index + 1)
    == List.filled_by(30, at => 2 * at + 2)
}

test "a brief that no unlocking would help is refused for its own fault" {
  expect amended(locked_at([100]), it => editing.put_and_renumber(edit it, Figure {
    ..drawn("1", 400.0, 400.0, lettering: 3.2),
    id: 9,
  })) fails Refusal { problems: [:too_large(..)] }
}

test "a sheet with a stray caption stays, unless new captions would leave that astray" {
  set = all_locked(Brief {
    figures: ["1", "3"].map(label => drawn(label, 170.0, 100.0, lettering: 3.2)),
  })

  var sheets = copy set.sheets
  sheets[0].placements[0].caption.top += 1.0
  stray = DrawingSet.checked(set.brief, sheets) else panic("it's still sound")
  expect amended(stray, it => it.figures[1].lettering = 4.0) == ["1@100 3@100", "1"]
  expect amended(stray, it => it.figures[0].number.whole = 2) == ["2@100 3@100", "1"]
  expect amended(stray, it => it.figures[1].number.whole = 2)
    == ["1@100 2@100", "", "1: its figures and their captions wouldn't read in order"]
}
