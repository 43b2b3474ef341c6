import test_tabs { BrowserTab, css, role }
import ../rules/examples { drawn }
import ../steps { open_with }

with test_tabs

fn open_table() -> BrowserTab {
  tab = open_with([
    drawn("1", 300.0, 440.0),
    drawn("2", 100.0, 90.5),
    drawn("3", 60.0, 60.0, lettering: 8.0),
  ])
  tab.click(role(:tab, "Figures"))
  tab
}

fn rows(tab: BrowserTab) -> List<Text> {
  tab.texts(css("tbody :is(td, th):not(:first-child)")).chunks(9).map(cells => cells.join("|"))
}

fn tick(tab: BrowserTab, numbers: [Int]) {
  for number in numbers { tab.click("Select FIG. {number}") }
}

test "ticked figures are given one scale, and freed again" {
  tab = open_table()
  tick(tab, [1, 3])
  tab.click("Share a scale")
  expect rows(tab) == [
    "FIG. 1||300 × 440 mm|6.4 mm|1|55%|3.5 mm||3",
    "FIG. 2||100 × 90.5 mm|6.4 mm|2|100%|6.4 mm||",
    "FIG. 3||60 × 60 mm|8 mm|2|55%|4.4 mm||1",
  ]

  tick(tab, [3])
  expect tab.is_disabled("Share a scale")
  tab.click("Unlink")
  expect rows(tab)[2] == "FIG. 3||60 × 60 mm|8 mm|2|100%|8 mm||"
}

test "a link that can't be kept is refused, with the reason" {
  tab = open_table()
  tick(tab, [1, 2])
  tab.click("Share a sheet")
  expect tab.is_visible(
    "FIGS. 1 to 2 have to share a sheet, and don't fit on one with readable lettering."
  )
  expect tab.is_disabled("Undo")
  tick(tab, [1, 3])
  tab.click("Share a sheet")
  expect rows(tab)[1].ends_with("|3|") and rows(tab)[2].ends_with("|2|")
}
