// No claim says what a view draws, so these measure it, against sizes that were worked out by hand.
import test_tabs { BrowserTab, css }
import ../artwork/example_pngs { png_of }
import ../rules/examples { drawn }
import ../rules/figure { Artwork, Figure }
import ../steps { attach, open_two, open_with }

with test_tabs

// The left, top, width and height of part of a sheet, in millimetres. There are 96 pixels to the
// inch.
fn measure(tab: BrowserTab, sheet: Int, part: Str) -> List<F64> {
  paper = tab.bounding_box(css(".sheet:nth-child({sheet}) .paper"))
  box = tab.bounding_box(css(".sheet:nth-child({sheet}) {part}"))
  [box.x - paper.x, box.y - paper.y, box.width, box.height].map(pixels => pixels * 25.4 / 96.0)
}

fn in_tenths(lengths: [F64]) -> Text { lengths.map(it => it.to_fixed(1)).join(" ") }

test "artwork is drawn at its scale, upright or sideways" {
  tab = open_two()
  for index, png in [png_of(3000, 4400), png_of(4000, 1000)] {
    tab.click("Edit FIG. {index + 1}")
    attach(tab, png)
    tab.click("Save and redo the rest")
  }

  tab.set_printing(true)
  expect in_tenths(measure(tab, 1, "image")) == "27.5 35.0 165.0 242.0"
  expect in_tenths(measure(tab, 2, "image")) == "74.5 34.0 63.0 252.0"
}

test "a caption is as long as the room that was kept for it, and the sheet's number is centred" {
  tab = open_two()
  tab.set_printing(true)
  (upright, sideways) = (measure(tab, 1, ".caption"), measure(tab, 2, ".caption"))
  expect in_tenths([upright[0], upright[2]]) == "100.2 19.5"
  expect in_tenths([sideways[1], sideways[3]]) == "150.3 19.5"
  heading = measure(tab, 1, ".heading")
  expect in_tenths([heading[0] + heading[2] / 2.0]) == "110.0"
}

test "captions and the sheet's number have the height that was entered" {
  tab = open_two()
  tab.click("Limits")
  tab.type("Caption height (mm)", "10")
  tab.click("Apply and redo")

  // Capitals 10 mm high take a font of 14 mm, and are kept 0.3 mm from a margin.
  for sheet in 1..=2 {
    for (part, expected) in [("caption", "14.0 9.7"), ("heading", "14.0 35.3")] {
      target = css(".sheet:nth-child({sheet}) .{part}")
      expect in_tenths(
        ["font-size", "y"].filter_map(name => tab.attribute(target, name)?.to_float())
      ) == expected
    }
  }
}

test "a large sheet number stays between narrow margins" {
  tab = open_with([drawn("1", 10.0, 5.0)])
  tab.click("Limits")
  for side in ["Left", "Right"] { tab.type("{side} margin (mm)", "85") }
  tab.type("Caption height (mm)", "30")
  tab.click("Apply and redo")
  tab.set_printing(true)
  heading = measure(tab, 1, ".heading")
  expect in_tenths([heading[0], heading[2]]) == "85.0 40.0"
}

test "the notice for missing artwork stays inside a small outline" {
  artwork = each(some(Artwork { digest: "lost", across: 4, down: 1 }), none)
  tab = open_with([Figure { ..drawn("1", 20.0, 5.0), artwork }])
  tab.set_printing(true)
  (outline, notice) = (measure(tab, 1, ".outline"), measure(tab, 1, "text:not(.heading, .caption)"))
  for axis in 0..2 {
    expect notice[axis] >= outline[axis]
    expect notice[axis] + notice[axis + 2] <= outline[axis] + outline[axis + 2]
  }
}

test "a sketch's numerals have their true size" {
  tab = open_with([drawn("1", 300.0, 440.0)])

  // At 55%, 6.4 mm capitals are 3.5 mm high, which takes a font of 4.89 mm.
  expect tab.attribute(css(".sketch"), "font-size")?.to_float()?.to_fixed(2) == "4.89"
}
