import test_tabs
import ../steps { drawn_sheets, open_with, open_with_artwork, paste_list }

with test_tabs

const list = "Number, width, height, lettering, title"

test "an empty job is filled from a list, once its mistakes are mended" {
  tab = open_with([])
  tab.click("Paste a list")
  tab.type(list, "1, 170, 240, 3.2\n2, 170, tall, 3.2")
  expect tab.is_visible("Line 2: “tall” isn't a height such as 120 or 84.5.")
    and tab.is_disabled("Add and arrange")
  tab.type(list, "1, 170, 240, 3.2\n2, 300, 300, 3.2")
  expect tab.screen().contains("FIG. 2 doesn't fit a sheet.") and tab.is_disabled("Add and arrange")
  tab.type(list, "3, 50, 50, 4\n1, 170, 240, 3.2\n2, 170, 100, 3.2")
  tab.click("Add and arrange")
  expect drawn_sheets(tab) == "1 | 2 3"
}

test "a list that was typed is still there after Escape, until it has been used" {
  tab = open_with([])
  tab.click("Paste a list")
  tab.type(list, "1, 80, 60, 4")
  tab.press("escape")
  tab.click("Paste a list")
  expect tab.value(list) == "1, 80, 60, 4"
  tab.click("Add and arrange")
  tab.click("Job")
  tab.click("Paste a list of figures…")
  expect tab.value(list) == ""
}

test "a line that would squash a figure's artwork is refused, with the height that suits it" {
  tab = open_with_artwork()
  paste_list(tab, "1, 120, 40, 3.2")
  expect tab.is_disabled("Add and arrange")
  expect tab.is_visible(
    "Line 1: at that width, the artwork of FIG. 1 needs a height of 80 mm, to within 1%."
  )
  tab.type(list, "1, 150, 100, 4")
  tab.click("Add and arrange")
  expect tab.attribute("Edit FIG. 1", "data-tip") == "FIG. 1: 100%, 4 mm numerals"
}
