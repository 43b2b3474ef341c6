import ../rules/editing
import ../rules/examples { drawn, half }
import ../rules/figure { Artwork }
import ./arrange { arrange }

// The figures have to fit on one sheet.
fn locked_with(figures: List<Figure>, office: Office = Office {}) -> Sheet {
  set = arrange(Brief { figures, office }) catch _ { panic("the figures can't be arranged") }
  expect set.sheets.size == 1
  Sheet { ..set.sheets[0], is_locked: true }
}

fn amended(sheet: Sheet, change: fn(edit Brief), office: Office = Office {}) -> Sheet {
  var brief = Brief { figures: sheet.figures(), office }
  change(edit brief)
  amend_in_place(sheet, office.format, brief).sheet
}

fn renumber(edit brief: Brief, id: Int, label: Str) {
  figure = brief.figures.first_where(it => it.id == id) else panic("no such figure")
  editing.put(edit brief, Figure { ..figure, number: number(label) })
}

fn number(label: Str) -> Number { Number.parse(label) else panic("not a figure's number") }

fn halves() -> Sheet { locked_with(["8", "9"].map(half)) }

test "a longer caption is centred 3 mm under its figure, and nothing else moves" {
  sheet = amended(halves(), it => renumber(edit it, 9, "10"))
  expect sheet.placements[0] == halves().placements[0] and sheet.is_locked
  expect sheet.placements[1].outline == Rect { left: 25.0, top: 164.0, width: 170.0, height: 115.0 }
  expect sheet.placements[1].caption == Rect { left: 98.2, top: 282.0, width: 23.5, height: 5.0 }
}

test "a longer caption is centred 3 mm under its figure on a sideways sheet" {
  sheet = amended(locked_with([drawn("2", 400.0, 100.0)]), it => renumber(edit it, 2, "100A"))
  expect sheet.placements[0].outline == Rect { left: 74.5, top: 34.0, width: 63.0, height: 252.0 }
  expect sheet.placements[0].caption == Rect { left: 140.5, top: 143.8, width: 5.0, height: 32.5 }
}

test "new artwork, lettering or a number needs approval, until it's put back" {
  figure = halves().placements[1].figure
  changed = each(
    Figure { ..figure, artwork: Artwork { digest: "new", across: 170, down: 115 } },
    Figure { ..figure, lettering: 3.2 },
    Figure { ..figure, number: number("10") },
  )

  once = amended(halves(), it => it.figures[1] = changed)
  twice = amended(once, it => it.figures[0].title = "Latch")
  expect once.needs_approval() and twice.needs_approval()
  back = amended(twice, it => it.figures[1] = figure)
  expect not back.needs_approval() and back.looks_like(halves())
}

test "a change to what never prints needs no approval" {
  sheet = amended(halves(), it => it.figures[0] = Figure {
    ..it.figures[0],
    title: "Latch",
    kind: :graph,
    stays_upright: true,
  })

  expect not sheet.needs_approval() and sheet.placements[0].figure.title == "Latch"
}

test "a caption that's put back is just where it was, whatever the rounding" {
  office = Office { format: Format { caption_height: Mm.units(each(32..=50)) } }
  sheet = locked_with([drawn("9", Mm.units(each(1000, 1001)), 200.0)], office: office)
  there = amended(sheet, it => renumber(edit it, 9, "10"), office: office)
  expect amended(there, it => renumber(edit it, 9, "9"), office: office).looks_like(sheet)
}

test "a caption that touches the margin can take another number of the same length" {
  left = Mm.units(each(250, 0))
  office = Office { format: Format { left, right: 40.0 - left } }
  sheet = locked_with(
    [drawn("1", 10.0, 240.0, lettering: 3.2), drawn("3", 142.5, 240.0, lettering: 3.2)],
    office: office,
  )
  expect sheet.placements[0].caption.left == left
  expect amended(sheet, it => renumber(edit it, 1, "2"), office: office).placements[0].caption.left
    == left
}

test "a longer caption may not cross a margin, leave the paper or narrow the gap" {
  for left in [Mm.units(250), Mm.units(0)] {
    office = Office { format: Format { left, right: 40.0 - left } }
    sheet = locked_with(
      [drawn("9", 19.5, 240.0, lettering: 3.2), drawn("11", 142.5, 240.0, lettering: 3.2)],
      office: office,
    )
    expect amended(
      sheet,
      it => renumber(edit it, 9, "10"),
      office: office,
    ) fails Cause.caption_in_margin(number("10"))
  }

  sheet = locked_with([
    drawn("1", 70.0, 240.0, lettering: 3.2),
    drawn("2", 19.5, 240.0, lettering: 3.2),
    drawn("3", 64.5, 240.0, lettering: 3.2),
  ])
  expect amended(sheet, it => renumber(edit it, 2, "2A")) fails Cause.caption_too_near(number("2A"))
}

test "the tail of a new caption's J or Q may not cross a margin or narrow the gap" {
  tailed = each("8J", "8Q")
  expect amended(halves(), it => renumber(edit it, 9, "8K")).needs_approval()
  expect amended(halves(), it => renumber(edit it, 9, tailed)) fails Cause.caption_in_margin(
    number(tailed)
  )
  expect amended(halves(), it => renumber(edit it, 8, tailed)) fails Cause.caption_too_near(
    number(tailed)
  )
  sideways = locked_with([drawn("1", 254.0, 162.0, lettering: 3.2)])
  expect amended(sideways, it => renumber(edit it, 1, tailed)) fails Cause.caption_in_margin(
    number(tailed)
  )
}

test "figures may change order, only if the sheet still reads in order" {
  expect amended(halves(), it => renumber(edit it, 8, "10")) fails Cause.out_of_order

  // Two rows of two can be read as two columns.
  grid = locked_with(["1", "2", "3", "4"].map(label => drawn(label, 80.0, 115.0, lettering: 3.2)))
  expect amended(grid, it => renumber(edit it, 2, "3A")).figures().map(it => it.id) == [1, 3, 2, 4]
}

test "each cause of reopening a sheet, other than its captions, is told apart" {
  sheet = halves()
  expect amended(sheet, it => it.office.format.bottom = 9.0) fails Cause.format
  expect amended(sheet, it => it.office.gap = 8.1) fails Cause.gap
  expect amended(sheet, it => editing.remove(edit it, 8)) fails Cause.removed(number("8"))
  expect amended(sheet, it => it.figures[1].width = 169.9) fails Cause.resized(number("9"))
  expect amended(sheet, it => it.figures[1].height = 114.9) fails Cause.resized(number("9"))
  expect amended(sheet, it => it.figures[1].lettering = 3.1) fails Cause.small_lettering(
    number("9")
  )
  expect amended(sheet, it => it.figures.insert(1, drawn("8A", 1.0, 1.0))) fails Cause.clash(
    :intruder(number("8A"))
  )
  expect amended(
    locked_with([drawn("2", 400.0, 100.0)]),
    it => it.figures[0].stays_upright = true,
  ) fails Cause.turned(number("2"))
}
