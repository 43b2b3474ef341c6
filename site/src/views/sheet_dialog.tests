import test_tabs { css }
import ../steps { locked_sheets, open_two }

with test_tabs

test "each sheet's measurements are given, and it can be locked from there" {
  tab = open_two()
  tab.click("Enlarge sheet 1")
  expect tab.texts(css(".particulars li p"))
    == ["55%, with 3.5 mm numerals", "165 × 242 mm, at 27.5 from the left and 35 from the top"]
  expect tab.is_disabled("Previous sheet")
  tab.click("Next sheet")
  expect tab.texts(css(".particulars li p"))
    == ["63%, with 4 mm numerals", "63 × 252 mm, at 74.5 from the left and 34 from the top"]
  expect tab.is_disabled("Next sheet") and tab.texts(css("dialog .heading")) == ["2/2"]
  tab.click(css("dialog .lock"))
  tab.click("Close")
  expect locked_sheets(tab) == ["Sheet 2"]
}

test "a sideways figure, its numerals and its caption are drawn to their sheet's measurements" {
  tab = open_two()
  outline = ["x", "y", "width", "height"].filter_map(
    name => tab.attribute(css(".sheet:last-child .outline"), name)
  )
  expect outline == ["74.5", "34", "63", "252"]
  expect tab.attribute(css(".sheet:last-child g:has(> .sketch)"), "transform")
    == "translate(74.5 286) rotate(-90)"
  expect tab.attribute(css(".sheet:last-child g:has(> .caption)"), "transform")
    == "translate(140.5 169.8) rotate(-90)"

  // Capitals 4 mm high take a font of 5.59 mm.
  font_size = tab.attribute(css(".sheet:last-child .sketch"), "font-size")?.to_float()
  expect font_size?.to_fixed(2) == "5.59"
}
