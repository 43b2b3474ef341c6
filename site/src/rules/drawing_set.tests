import ./brief { Link }
import ./figure { Figure, Number }
import ./geometry { Distance, Mm, Rect }
import ./sheet { Placement, all_placements }

// A 50 mm square with 3.2 mm lettering, and its caption 3 mm below it.
fn square(id: Int, left: Distance, top: Distance, scale: Int = 100) -> Placement {
  side = Mm.units(5 * scale)
  Placement {
    figure: Figure { id, number: Number { whole: id }, width: 50.0, height: 50.0, lettering: 3.2 },
    scale,
    outline: Rect { left, top, width: side, height: side },
    caption: Rect { left, top: top + side + 3.0, width: 19.5, height: 5.0 },
  }
}

fn passes(pages: List<List<Placement>>, links: List<Link> = []) -> Bool {
  sheets = pages.map(placements => Sheet { placements })
  figures = all_placements(sheets).map(placed => placed.figure)
  DrawingSet.checked(Brief { figures, links }, sheets) is not none
}

test "a figure and its caption may touch each margin, and not cross it" {
  expect passes([[square(1, 25.0, 33.0)]]) and passes([[square(1, 145.0, 229.0)]])
  expect not passes([[square(1, 24.9, 33.0)]]) and not passes([[square(1, 25.0, 32.9)]])
  expect not passes([[square(1, 145.1, 229.0)]]) and not passes([[square(1, 145.0, 229.1)]])
}

test "the gap is kept from a neighbour, and from its caption" {
  first = square(1, 25.0, 33.0)
  expect passes([[first, square(2, 83.0, 33.0)]]) and not passes([[first, square(2, 82.9, 33.0)]])
  expect passes([[first, square(2, 25.0, 99.0)]]) and not passes([[first, square(2, 25.0, 98.9)]])
}

test "lettering may not fall below the minimum" {
  expect not passes([[square(1, 25.0, 33.0, scale: 99)]])
}

test "a figure with a fixed scale may have no other" {
  var placed = square(1, 25.0, 33.0, scale: each(109, 110, 111))
  placed.figure.fixed_scale = 110
  expect passes([[placed]]) == (placed.scale == 110)
}

test "a figure may not be missing, repeated or out of order" {
  (one, two) = (square(1, 25.0, 33.0), square(2, 25.0, 33.0))
  expect passes([[one], [two]])
  expect not passes([[one], [one]]) and not passes([[two], [one]]) and not passes([[one], []])
  brief = Brief { figures: [one.figure, two.figure] }
  expect DrawingSet.checked(brief, [Sheet { placements: [one] }]) is none
}

test "linked figures have to share their sheet or their scale" {
  (one, two, larger) =
    (square(1, 25.0, 33.0), square(2, 90.0, 33.0), square(2, 90.0, 33.0, scale: 101))
  by_sheet: List<Link> = [Link { bond: :sheet, ids: [1, 2] }]
  by_scale: List<Link> = [Link { bond: :scale, ids: [1, 2] }]
  expect passes([[one, larger]], links: by_sheet) and not passes([[one], [two]], links: by_sheet)
  expect passes([[one], [two]], links: by_scale) and not passes([[one, larger]], links: by_scale)
}

test "a sideways sheet may not have a figure that has to stay upright" {
  var placed = Placement {
    ..square(1, 25.0, 33.0),
    caption: Rect { left: 78.0, top: 33.0, width: 5.0, height: 19.5 },
  }

  placed.figure.stays_upright = each(false, true)
  set = DrawingSet.checked(Brief { figures: [placed.figure] }, [
    Sheet { placements: [placed], is_sideways: true },
  ])
  expect (set is none) == placed.figure.stays_upright
}

// The answer mustn't depend on the way that the sheet stands.
fn reads_plainly(placements: List<Placement>) -> Bool {
  turned =
    placements.map(it => Placement { ..it, outline: turn(it.outline), caption: turn(it.caption) })
  answer = check.reads_plainly(Sheet { placements })
  expect check.reads_plainly(Sheet { placements: turned, is_sideways: true }) == answer
  answer
}

// The top left corner of the field goes to the bottom left.
fn turn(rect: Rect) -> Rect {
  Rect { left: rect.top - 8.0, top: 312.0 - rect.right(), width: rect.height, height: rect.width }
}

fn captioned_at(placed: Placement, left: Distance, top: Distance) -> Placement {
  Placement { ..placed, caption: Rect { ..placed.caption, left, top } }
}

test "a caption has to be just under its own figure" {
  one = square(1, 50.0, 40.0)
  near: List<(Distance, Distance)> = [(50.0, 93.0), (80.5, 90.1)]
  for (left, top) in near { expect reads_plainly([captioned_at(one, left, top)]) }

  astray: List<(Distance, Distance)> = [
    (49.9, 93.0), (80.6, 93.0), (60.0, 93.1), (60.0, 90.0), (60.0, 33.0),
  ]
  for (left, top) in astray { expect not reads_plainly([captioned_at(one, left, top)]) }
}

test "two figures may not swap captions" {
  (one, two) = (square(1, 25.0, 33.0), square(2, 90.0, 33.0))
  expect reads_plainly([one, two])
  expect not reads_plainly([captioned_at(one, 90.0, 86.0), captioned_at(two, 25.0, 86.0)])
}

test "a sheet reads from left to right and from top to bottom" {
  expect reads_plainly([square(1, 25.0, 33.0), square(2, 25.0, 99.0), square(3, 90.0, 33.0)])
  expect reads_plainly([square(1, 25.0, 33.0), square(2, 90.0, 33.0), square(3, 25.0, 99.0)])
  expect not reads_plainly([square(1, 90.0, 33.0), square(2, 25.0, 33.0)])
  expect not reads_plainly([square(1, 25.0, 99.0), square(2, 25.0, 33.0)])
}
