import test_tabs { css }
import ../steps { drawn_sheets, insert, open_six }

with test_tabs

test "unlocking moves nothing, but offers to save a sheet" {
  tab = open_six()
  tab.click("Lock sheet 3")
  insert(tab, "7", "100", "10", "4")
  expect tab.count(css(".hint")) == 0
  tab.click("Unlock sheet 3")
  expect drawn_sheets(tab) == "1 2 | 3 4 | 5 6 | 7"
  expect tab.is_visible("Redoing the unlocked sheets would save 1 sheet.")
  tab.click("Redo them")
  expect drawn_sheets(tab) == "1 2 | 3 4 | 5 6 7"
}

test "a gap in the numbers is closed, unless that would change a locked sheet" {
  tab = open_six()
  tab.click("Lock sheet 3")
  tab.click("Edit FIG. 2")
  tab.click("Remove")
  expect tab.is_visible("There is no FIG. 2, and offices want consecutive numbers.")
  tab.click("Renumber")
  expect tab.is_visible("Sheet 3 is locked, and this would change FIG. 5 on it.")
  tab.click("Cancel")
  tab.click("Unlock sheet 3")
  tab.click("Renumber")
  expect tab.texts(css(".sheet .caption")) == ["FIG. 1", "FIG. 2", "FIG. 3", "FIG. 4", "FIG. 5"]
  expect tab.count(css(".sheet")) == 3 and tab.count(css(".hint")) == 0
}

test "a caption that was moved by hand is pointed out, and put back unless its sheet is locked" {
  tab = open_six()
  tab.click("Lock sheet 1")
  saved = tab.stored(:unsent, "job") else panic("nothing was saved")

  // The first caption of each sheet goes to the foot, beside that of the second figure.
  tab.store(
    :unsent,
    "job",
    saved
      .replace(`"left":100.2,"top":151.0`, `"left":25.0,"top":282.0`)
      .replace(`"gap":8.0`, `"gap":3.0`),
  )
  tab.reload()
  warning = "Sheet 1 has a caption away from its figure, or figures out of order."
  expect tab.texts(css(".hint span")) == [warning, "Unlock it to redo it."]
  insert(tab, "7", "170", "240", "4")
  expect drawn_sheets(tab) == "1 2 | 3 4 | 5 6 | 7" and tab.is_visible(warning)
  tab.click("Unlock sheet 1")
  tab.click("Redo it")
  expect tab.count(css(".hint")) == 0
}
