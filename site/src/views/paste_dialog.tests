import test_tabs
import ../steps { drawn_sheets, open_with }

with test_tabs

const list = "Number, width, height, lettering, title"

test "an empty job is filled from a list, once its mistakes are mended" {
  tab = open_with([])
  tab.click("Paste a list")
  tab.type(list, "1, 170, 240, 3.2\n2, 170, tall, 3.2")
  expect tab.is_visible("Line 2: “tall” isn't a height such as 120 or 84.5.")
    and tab.is_disabled("Add and arrange")
  tab.type(list, "1, 170, 240, 3.2\n2, 300, 300, 3.2")
  expect tab.screen().contains("FIG. 2 doesn't fit a sheet.") and tab.is_disabled("Add and arrange")
  tab.type(list, "3, 50, 50, 4\n1, 170, 240, 3.2\n2, 170, 100, 3.2")
  tab.click("Add and arrange")
  expect drawn_sheets(tab) == "1 | 2 3"
}

test "a list that was typed is still there after Escape, until it has been used" {
  tab = open_with([])
  tab.click("Paste a list")
  tab.type(list, "1, 80, 60, 4")
  tab.press("escape")
  tab.click("Paste a list")
  expect tab.value(list) == "1, 80, 60, 4"
  tab.click("Add and arrange")
  tab.click("Job")
  tab.click("Paste a list of figures…")
  expect tab.value(list) == ""
}
