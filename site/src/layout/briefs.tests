// Generated briefs, and a short way to write what's on a set's sheets.
import random
import ../rules/brief { Bond, Brief, Link }
import ../rules/drawing_set { DrawingSet }
import ../rules/examples { drawn }
import ../rules/figure { Figure }
import ../rules/geometry { Mm }

// Generated numbers lean toward the ends of their ranges, and few such briefs can be arranged. So
// this one comes from a seed.
pub fn likely_brief(seed: u32, count: Int) -> Brief {
  var dice = random.new(seed), brief = Brief {}
  for number in 1..=count {
    (width, height) = (Mm.units(50 + dice.below(1900)), Mm.units(50 + dice.below(1900)))
    figure = drawn("{number}", width, height, lettering: Mm.units(30 + dice.below(50)))
    brief.figures.push(Figure { ..figure, stays_upright: dice.below(6) == 0 })
  }

  for _ in 0..dice.below(4) {
    first = 1 + dice.below(count)
    bond: Bond = if dice.below(3) == 0 { :sheet } else { :scale }
    brief.links.push(Link {
      bond,
      ids: [first, first + 1 + dice.below(if bond is :sheet { 2 } else { 5 })],
    })
  }

  brief
}

// As in "1@100 2@80 | turned 3@55".
pub fn summary(set: DrawingSet) -> Text {
  set.sheets
    .map(sheet => {
      figures = sheet.placements.map(it => "{it.figure.number.text()}@{it.scale}").join(" ")
      if sheet.is_sideways { "turned {figures}" } else { figures }
    })
    .join(" | ")
}
