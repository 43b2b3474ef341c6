import ../rules/brief { Link }
import ../rules/changes { changes_between }
import ../rules/examples { drawn, half, unshrinkable_half }
import ../rules/figure { Figure }
import ./arrange { arrange }
import ./briefs { likely_brief, summary }

test "a late figure gets a sheet of its own, and doesn't push the rest along" {
  var brief = Brief { figures: ["1", "2", "3", "4", "5", "6"].map(unshrinkable_half) }
  baseline = arrange(brief)
  brief.figures.insert(2, unshrinkable_half("2A"))
  expect summary(arrange(brief)) == "1@100 2@100 | 2A@100 3@100 | 4@100 5@100 | 6@100"
  expect summary(arrange(brief, baseline: baseline))
    == "1@100 2@100 | 2A@100 | 3@100 4@100 | 5@100 6@100"
}

test "a sheet keeps its shared scale until that's unlinked" {
  figures: List<Figure> = [drawn("1", 300.0, 440.0), drawn("2", 200.0, 300.0)]
  var brief = Brief { figures, links: [Link { bond: :scale, ids: [1, 2] }] }
  baseline = arrange(brief)
  brief.figures[0] = drawn("1", 250.0, 400.0)
  expect summary(arrange(brief)) == "1@61 | 2@61"
  expect summary(arrange(brief, baseline: baseline)) == "1@55 | 2@55"
  brief.links.clear()
  expect summary(arrange(brief, baseline: baseline)) == "1@61 | 2@82"
}

test "a seen sheet gives way to a fixed scale, and its views find their own once that's cleared" {
  figures = ["1", "2", "3"].map(number => drawn(number, 170.0, 240.0, lettering: 4.0))
  free = Brief { figures, links: [Link { bond: :scale, ids: [1, 3] }] }
  var fixed = copy free
  fixed.figures[0].fixed_scale = 85
  sent = arrange(fixed, baseline: arrange(free))
  expect summary(sent) == "1@85 | 2@100 | 3@85"
  expect summary(arrange(free, baseline: sent)) == "1@100 | 2@100 | 3@100"
}

test "a seen sheet stays if a figure is fixed at the scale that it has" {
  var brief = Brief { figures: ["1", "2", "2A", "3", "4"].map(unshrinkable_half) }
  sent = arrange(brief, baseline: arrange(Brief {
    figures: ["1", "2", "3", "4"].map(unshrinkable_half),
  }))

  brief.figures[3].fixed_scale = 100
  expect summary(arrange(brief)) == "1@100 2@100 | 2A@100 3@100 | 4@100"
  expect changes_between(sent, arrange(brief, baseline: sent)).is_empty()
}

test "a seen sheet stays if a fixed scale is cleared while a lock holds that scale" {
  var brief = Brief { figures: ["1", "2", "2A", "3", "4"].map(unshrinkable_half) }
  brief.links.push(Link { bond: :scale, ids: [1, 1002, 3] })
  brief.figures[0].fixed_scale = 100
  var sent = arrange(brief, baseline: arrange(Brief {
    figures: ["1", "2", "3", "4"].map(unshrinkable_half),
  }))

  sent.set_locked(0, true)
  brief.figures[0].fixed_scale = none
  expect changes_between(sent, arrange(brief, previous: sent, baseline: sent)).is_empty()
}

test "a seen sheet stays if a figure after its first is entered again as it was" {
  var brief = Brief { figures: ["1", "2", "3", "4"].map(unshrinkable_half) }
  baseline = arrange(brief)
  brief.figures[3].id = 9
  brief.figures.insert(2, unshrinkable_half("2A"))
  expect summary(arrange(brief, baseline: baseline)) == "1@100 2@100 | 2A@100 | 3@100 4@100"
}

test "redoing a set changes nothing" (seed: u32) {
  brief = likely_brief(seed, 12)
  baseline = arrange(brief) catch _ { return }
  expect arrange(brief, baseline: baseline) == baseline
}

test "keeping sheets steady never costs a sheet, or gets a brief refused" (
  seed: u32,
  other_seed: u32,
  after: u8,
) {
  var brief = likely_brief(seed, 12)
  baseline = arrange(brief) catch _ { return }
  number = 1 + Int(after) % 12
  brief.figures.insert(number, drawn("{number}A", 90.0, 120.0))
  brief.links.append(likely_brief(other_seed, 12).links)
  steady = some(arrange(brief, baseline: baseline).sheets.size) catch _ { none }
  afresh = some(arrange(brief).sheets.size) catch _ { none }
  expect steady == afresh
}

test "late figures are split so that a scale they share with a seen sheet can stay" {
  var brief = Brief { figures: [drawn("1", 170.0, 240.0, lettering: 4.0)] }
  baseline = arrange(brief)
  brief.figures.push(half("2"))
  brief.figures.push(drawn("3", 170.0, 130.0, lettering: 3.2))
  brief.figures.push(drawn("4", 170.0, 100.0, lettering: 3.2))
  brief.links.push(Link { bond: :scale, ids: [1, 2] })
  expect summary(arrange(brief)) == "1@86 | 2@86 3@100 | 4@100"
  expect summary(arrange(brief, baseline: baseline)) == "1@100 | 2@100 | 3@100 4@100"
}

test "a seen sheet is spread out for a wider gap, even though its figures still fit" {
  var brief = Brief { figures: [unshrinkable_half("1"), drawn("2", 170.0, 105.0, lettering: 3.2)] }
  baseline = arrange(brief)
  expect baseline.sheets[0].placements.map(it => it.outline.top) == [35.5, 171.5]
  brief.office.gap = 18.0
  expect arrange(brief, baseline: baseline).sheets[0].placements.map(it => it.outline.top)
    == [33.0, 174.0]
}
