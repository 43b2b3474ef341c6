import test_tabs { css, role }
import ../steps { drawn_sheets, open_with, open_with_artwork, paste_list, scales }

with test_tabs

const list = "Number, width, height, lettering, title"

test "an empty job is filled from a list, once its mistakes are mended" {
  tab = open_with([])
  tab.click("Paste a list")
  expect tab.texts(css(".forecast"))
    == ["A figure that's already in the job gets the new measurements."]
  expect tab.count(css(".forecast .danger")) == 0
  tab.type(list, "1, 170, 240, 3.2\n2, 170, tall, 3.2")
  expect tab.count(css(".forecast .danger")) == 1
  expect tab.is_visible("Line 2: “tall” isn't a height such as 120 or 84.5.")
    and tab.is_disabled("Add and arrange")
  tab.type(list, "1, 170, 240, 3.2\n2, 300, 300, 3.2")
  expect tab.screen().contains("FIG. 2 doesn't fit a sheet.") and tab.is_disabled("Add and arrange")
  tab.type(list, "3, 50, 50, 4\n1, 170, 240, 3.2\n2, 170, 100, 3.2")
  tab.click("Add and arrange")
  expect drawn_sheets(tab) == "1 | 2 3"
}

test "a list that was typed is still there after Escape, until it has been used" {
  tab = open_with([])
  tab.click("Paste a list")
  tab.type(list, "1, 80, 60, 4")
  tab.press("escape")
  tab.click("Paste a list")
  expect tab.value(list) == "1, 80, 60, 4"
  tab.click("Add and arrange")
  tab.click("Job")
  tab.click("Paste a list of figures…")
  expect tab.value(list) == ""
}

test "a line that would squash a figure's artwork is refused, with the height that suits it" {
  tab = open_with_artwork()
  paste_list(tab, "1, 120, 40, 3.2")
  expect tab.is_disabled("Add and arrange")
  expect tab.is_visible(
    "Line 1: at that width, the artwork of FIG. 1 needs a height of 80 mm, to within 1%."
  )
  tab.type(list, "1, 150, 100, 4")
  tab.click("Add and arrange")
  expect tab.attribute("Edit FIG. 1", "data-tip") == "FIG. 1: 100%, 4 mm numerals"
}

test "a list is refused at a heading that has other columns or units" {
  set_time_limit(120s)
  tab = open_with([])
  tab.click("Paste a list")
  for text in [
    "Figure\tWidth\tHeight\tScale\tLettering\n1\t170\t200\t100\t4",
    "Figure, Width (mm), Height (mm), Lettering (points)\n1, 170, 200, 14",
    "Figure, Width [in], Height [in], Lettering [in]\n1, 6.5, 8, 0.2",
    "Figure, A, B, C\n1, 170, 200, 4",
  ] {
    tab.type(list, text)
    expect tab.texts(css(".forecast"))
      == ["Line 1: the columns have to be number, width, height and lettering, in millimetres."]
    expect tab.is_disabled("Add and arrange")
  }
}

test "a list is read alike with a known heading or with none, and with commas or tabs" {
  set_time_limit(120s)
  heading = each("Figure, Width (mm), Height (mm), Lettering height, Title\n", "")
  rows = "{heading}1, 170, 200, 4, Hinge\n2, 170, 200, 4, Pin\n3, 170, 200, 4, Leaf"
  tab = open_with([])
  paste_list(tab, rows.replace(", ", each(", ", "\t")))
  tab.click("Add and arrange")
  expect drawn_sheets(tab) == "1 | 2 | 3" and scales(tab) == ["100%", "100%", "100%"]
  tab.click(role(:tab, "Figures"))
  for title in ["Hinge", "Pin", "Leaf"] { expect tab.has_text(css("tbody"), title) }
}
