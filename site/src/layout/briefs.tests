// Generated briefs, and a short way to write what's on a set's sheets.
import random { Rng }
import ../rules/brief { Bond, Brief, Link }
import ../rules/drawing_set { DrawingSet }
import ../rules/examples { drawn }
import ../rules/figure { Figure }
import ../rules/geometry { Mm }
import ../rules/office { Format, Office, Paper }
import ./plain_model

// Generated numbers lean toward the ends of their ranges, and few such briefs can be arranged. So
// this one comes from a seed.
pub fn likely_brief(seed: u32, count: Int) -> Brief {
  var dice = random.new(seed), brief = Brief {}
  for number in 1..=count {
    (width, height) = (Mm.units(50 + dice.below(1900)), Mm.units(50 + dice.below(1900)))
    figure = drawn("{number}", width, height, lettering: Mm.units(30 + dice.below(50)))
    brief.figures.push(Figure { ..figure, stays_upright: dice.below(6) == 0 })
  }

  for _ in 0..dice.below(4) {
    first = 1 + dice.below(count)
    bond: Bond = if dice.below(3) == 0 { :sheet } else { :scale }
    brief.links.push(Link {
      bond,
      ids: [first, first + 1 + dice.below(if bond is :sheet { 2 } else { 5 })],
    })
  }

  brief
}

// A brief under limits of its own, with figures to suit them and captions of every length.
pub fn varied_brief(edit dice: Rng, count: Int) -> Brief {
  var brief = Brief { office: varied_office(edit dice) }
  first = [1, 95][dice.below(2)]
  for whole in first..first + count {
    letter = if dice.below(4) == 0 { ["B", "J", "Q"][dice.below(3)] } else { "" }
    brief.figures.push(varied_figure(edit dice, "{whole}{letter}", brief.office))
  }

  for _ in 0..dice.below(5) { brief.links.push(varied_link(edit dice, brief.figures)) }

  brief
}

pub fn varied_office(edit dice: Rng) -> Office {
  format = Format {
    paper: Paper.all[dice.below(2)],
    top: mostly_small(edit dice, 0.0, 90.0),
    left: mostly_small(edit dice, 0.0, 90.0),
    right: mostly_small(edit dice, 0.0, 90.0),
    bottom: mostly_small(edit dice, 0.0, 90.0),
    caption_height: mostly_small(edit dice, 1.0, 30.0),
  }

  Office {
    format,
    min_lettering: between(edit dice, 0.1, format.caption_height),
    gap: mostly_small(edit dice, 0.0, 90.0),
    largest_scale: 10 + dice.below(391),
  }
}

// At its least scale, it's anything from a speck to about as large as a sheet holds.
pub fn varied_figure(edit dice: Rng, label: Str, office: Office) -> Figure {
  room = plain_model.room(office.format).turned_if(dice.below(5) == 0)
  minimum = office.min_lettering
  lettering = between(edit dice, minimum.div(2, :up), minimum * 3)
  parts = 1 + dice.below(2)
  width = between(edit dice, 0.1, room.width.div(parts, :up)) * lettering.units
  height = between(edit dice, 0.1, (room.height * 4).div(5 * parts, :up)) * lettering.units
  figure = drawn(
    label,
    width.div(minimum.units, :up),
    height.div(minimum.units, :up),
    lettering: lettering,
  )
  Figure { ..figure, stays_upright: dice.below(6) == 0 }
}

pub fn varied_link(edit dice: Rng, figures: [Figure]) -> Link {
  first = dice.below(figures.size)
  bond: Bond = if dice.below(3) == 0 { :sheet } else { :scale }
  second = match bond {
    :sheet => min(first + 1 + dice.below(2), figures.size - 1)
    :scale => dice.below(figures.size)
  }

  Link { bond, ids: [figures[first].id, figures[second].id] }
}

pub fn between(edit dice: Rng, least: Mm, most: Mm) -> Mm {
  least + Mm.units(dice.below((most - least).units + 1))
}

fn mostly_small(edit dice: Rng, least: Mm, most: Mm) -> Mm {
  match dice.below(10) {
    0 => least
    1 => between(edit dice, least, most)
    else => between(edit dice, least, most.div(4, :down))
  }
}

// As in "1@100 2@80 | turned 3@55".
pub fn summary(set: DrawingSet) -> Text {
  set.sheets
    .map(sheet => {
      figures = sheet.placements.map(it => "{it.figure.number.text()}@{it.scale}").join(" ")
      if sheet.is_sideways { "turned {figures}" } else { figures }
    })
    .join(" | ")
}
