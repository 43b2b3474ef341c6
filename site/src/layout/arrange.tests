import random
import ../rules/brief { Link }
import ../rules/examples { drawn, fixed_at, half }
import ../rules/figure { Figure, Lettering }
import ../rules/geometry { Extent, Length, Mm }
import ../rules/office { Office }
import ./briefs { between, likely_brief, summary, varied_brief, varied_office }
import ./plain_model

fn outcome(figures: List<Figure>, links: List<Link> = [], office: Office = Office {}) -> Text {
  summary(arrange(Brief { office, figures, links })) catch refusal {
    refusal.problems.map(problem => problem.explain()).join(" ")
  }
}

expect outcome([]) == ""

test "figures shrink to save a sheet, and no further than they have to" {
  expect outcome([drawn("1", 170.0, 200.0)]) == "1@100"

  // Two captions and a gap leave 230 mm of the field's 254.
  upright = Figure { ..drawn("1", 170.0, 200.0), stays_upright: true }
  expect outcome([upright, drawn("2", 170.0, 200.0)]) == "1@58 2@57"
}

test "a sheet is added before lettering gets too small" {
  expect outcome([
    drawn("1", 170.0, 200.0, lettering: 4.0),
    drawn("2", 170.0, 200.0, lettering: 4.0),
  ]) == "1@100 | 2@100"
}

test "a figure with small lettering is enlarged past the largest scale" {
  expect outcome([drawn("1", 50.0, 50.0, lettering: 2.0)]) == "1@160"
}

test "a wide figure is turned, unless it has to stay upright" {
  wide = drawn("1", 400.0, 100.0)
  expect outcome([wide]) == "turned 1@63"
  expect outcome([Figure { ..wide, stays_upright: true }])
    == "FIG. 1 doesn't fit an upright sheet. Its lettering needs 50%, making it 200 × 50 mm, and there is 170 × 254 mm for a figure and its caption."
}

test "a scale is shared across sheets, and along a chain of links" {
  figures: List<Figure> = [
    drawn("1", 300.0, 440.0), drawn("2", 100.0, 100.0), drawn("3", 60.0, 60.0),
  ]
  expect outcome(figures) == "1@55 | 2@100 3@100"
  expect outcome(figures, links: [
    Link { bond: :scale, ids: [1, 2] },
    Link { bond: :scale, ids: [3, 2] },
  ]) == "1@55 | 2@55 3@55"
}

test "no chain runs through a figure that isn't there" {
  links: List<Link> = [Link { bond: :scale, ids: [1, 7] }, Link { bond: :scale, ids: [2, 7] }]
  expect outcome([drawn("1", 300.0, 440.0), drawn("2", 100.0, 100.0)], links: links)
    == "1@55 | 2@100"
}

test "a shared scale that is too large says whose lettering needs it" {
  figures: List<Figure> = [drawn("1", 300.0, 440.0), drawn("2", 50.0, 50.0, lettering: 3.2)]
  expect outcome(figures, links: [Link { bond: :scale, ids: [1, 2] }])
    .starts_with("FIG. 1 doesn't fit a sheet. It shares a scale with FIG. 2, which needs 100%")
}

test "figures that share a sheet bring along those between them" {
  figures = ["1", "2", "3"].map(number => drawn(number, 170.0, 110.0, lettering: 3.2))
  expect outcome(figures, links: [Link { bond: :sheet, ids: [1, 2] }]) == "1@100 2@100 | 3@100"
  expect outcome(figures, links: [Link { bond: :sheet, ids: [3, 2] }]) == "1@100 | 2@100 3@100"
  expect outcome(figures, links: [Link { bond: :sheet, ids: [1, 3] }])
    .starts_with("FIGS. 1 to 3 have to share a sheet")
}

test "a brief that contradicts itself is refused" {
  expect outcome([drawn("1", 9.0, 9.0), drawn("1", 9.0, 9.0)]) == "There is already a FIG. 1."
  expect outcome([], office: Office { min_lettering: 5.1 })
    .starts_with("Captions are lettering too")
}

test "a fixed figure doesn't grow into spare room, and the others do" {
  expect outcome([fixed_at(85, half("1")), half("2")]) == "1@85 2@100"
}

test "a fixed figure isn't shrunk to save a sheet" {
  (one, two) = (drawn("1", 170.0, 140.0, lettering: 4.0), drawn("2", 170.0, 140.0, lettering: 4.0))
  expect outcome([one, two]) == "1@82 2@82"
  expect outcome([fixed_at(84, one), two]) == "1@84 2@80"
  expect outcome([fixed_at(85, one), two]) == "1@85 | 2@100"
}

test "a fixed figure may be above the largest scale, and is turned or refused like any other" {
  expect outcome([fixed_at(140, half("3"))]) == "turned 3@140"
  expect outcome([fixed_at(141, half("3"))])
    == "FIG. 3 doesn't fit a sheet. Its scale is fixed at 141%, making it 239.7 × 162.2 mm, and there is 170 × 254 mm for a figure and its caption."
  expect outcome([Figure { ..fixed_at(120, half("3")), stays_upright: true }])
    .starts_with("FIG. 3 doesn't fit an upright sheet. Its scale is fixed at 120%")
}

test "a fixed scale can't take lettering below the minimum" {
  expect outcome([fixed_at(80, half("1"))]) == "1@80"
  expect outcome([fixed_at(79, half("1"))])
    == "FIG. 1 is fixed at 79%, but its lettering needs 80% to reach the minimum."
}

test "a linked view takes the fixed scale, or else the reason names both" {
  links: List<Link> = [Link { bond: :scale, ids: [1, 2] }]
  small = drawn("2", 20.0, 20.0)
  expect outcome([half("1"), fixed_at(120, small)], links: links) == "turned 1@120 2@120"
  expect outcome([fixed_at(90, half("1")), fixed_at(90, small)], links: links) == "1@90 2@90"
  expect outcome([fixed_at(90, half("1")), fixed_at(95, small)], links: links)
    == "FIG. 1 is fixed at 90% and FIG. 2 is fixed at 95%, but they share a scale."
  expect outcome([half("1"), fixed_at(60, small)], links: links)
    == "FIG. 2 is fixed at 60%, but it shares that scale with FIG. 1, whose lettering needs 80% to reach the minimum."
  expect outcome([half("1"), fixed_at(141, small)], links: links).starts_with(
    "FIG. 1 doesn't fit a sheet. It shares a scale with FIG. 2, which is fixed at 141%"
  )
}

test "views that can't share their sheet name each fixed scale that they have" {
  pair = Link { bond: :sheet, ids: [1, 2] }
  crowded = "FIGS. 1 to 2 have to share a sheet, and don't fit on one with readable lettering"
  expect outcome([half("1"), fixed_at(120, half("2"))], links: [pair])
    == "{crowded} while FIG. 2 is fixed at 120%."
  expect outcome([fixed_at(90, half("1")), half("2"), fixed_at(110, half("3"))], links: [
    pair,
    Link { bond: :scale, ids: [2, 3] },
  ]) == "{crowded} while FIG. 1 is fixed at 90% and FIG. 3 is fixed at 110%."
}

fn sheet_count(brief: Brief) -> Int? {
  some(Int(arrange(brief).sheets.size)) catch _ { none }
}

test "there are as few sheets as trying everything finds" (seed: u32) {
  brief = likely_brief(seed, 6)
  expect sheet_count(brief) == plain_model.fewest_sheets(brief)
}

test "under any limits, there are as few sheets as trying everything finds" (seed: u32) {
  var dice = random.new(seed)
  for count in [2, 5, 9, 14] {
    brief = varied_brief(edit dice, count)
    expect sheet_count(brief) == plain_model.fewest_sheets(brief)
  }
}

test "two figures that just fill a sheet share it, and a tenth more parts them" (seed: u32) {
  var dice = random.new(seed)
  office = varied_office(edit dice)
  for is_sideways in [false, true] {
    for is_stacked in [false, true] {
      room = plain_model.room(office.format).turned_if(is_sideways)
      shared = (if is_stacked { room.height } else { room.width }) - office.gap
      if shared <= 0.0 { continue }
      first = between(edit dice, shared.div(3, :down), shared.div(2, :down))
      for excess in [Mm.units(0), Mm.units(1)] {
        figures = [("1", first), ("2", shared - first + excess)].filter_map(((label, length)) => {
          block = if is_stacked {
            Extent { ..room, height: length }
          } else {
            Extent { ..room, width: length }
          }

          height = try Length.of(block.height - 3.0 - office.format.caption_height)
          figure = drawn(label, try Length.of(block.width), height, lettering: office.min_lettering)
          some(Figure { ..figure, stays_upright: not is_sideways })
        })

        // Under a few limits the captions don't fit, so the model has the last word.
        brief = Brief { office, figures }
        expect sheet_count(brief) == plain_model.fewest_sheets(brief)
      }
    }
  }
}

test "any figures under any limits are arranged or refused" (
  office: Office,
  shapes: List<(Length, Length, Lettering)>,
) {
  figures = List.filled_by(
    min(shapes.size, 12),
    at => drawn("{at + 1}", shapes[at].0, shapes[at].1, lettering: shapes[at].2),
  )
  expect outcome(figures, office: office).is_empty()
    == (figures.is_empty() and office.format.caption_height >= office.min_lettering)
}

test "a job of 999 figures goes fifteen to a sheet" {
  // With their captions and gaps, these go three across and five down.
  figures = List.filled_by(999, index => drawn("{index + 1}", 50.0, 36.0, lettering: 3.2))
  expect arrange(Brief { figures }).sheets.size == 67
}

test "no sheet is turned just to fill the sheets more evenly" {
  figures: List<Figure> = [
    drawn("1", 100.0, 150.0, lettering: 3.2),
    drawn("2", 100.0, 100.0, lettering: 3.2),
    drawn("3", 170.0, 130.0, lettering: 3.2),
  ]
  expect outcome(figures[..2]) == "turned 1@100 2@100"
  expect outcome(figures) == "1@100 | 2@100 3@100"
}

test "a caption leaves 1.5 mm above the margin for the tail of a Q" {
  set = arrange(Brief { figures: [drawn("1Q", 170.0, 246.0)] })
  expect set.sheets[0].placements[0].caption.bottom() <= 285.5
}
