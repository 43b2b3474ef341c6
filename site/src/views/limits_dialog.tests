import test_tabs { css }
import ../rules/examples { drawn }
import ../steps {
  details, drawn_sheets, insert, listed, locked_sheets, open_six, open_six_locked, open_with,
  scales,
}

with test_tabs

test "each margin goes to its own side of the paper" {
  tab = open_six()
  tab.click("Limits")
  tab.type("Paper", "Letter")
  for (side, margin) in [("Top", "30"), ("Left", "20"), ("Right", "12"), ("Bottom", "7")] {
    tab.type("{side} margin (mm)", margin)
  }

  expect tab.is_visible("183.9 × 242.4 mm inside the margins")
  tab.click("Apply and redo")
  expect tab.attribute(css(".sheet:first-child .paper"), "viewBox") == "0 0 215.9 279.4"
  sight = ["x", "y", "width", "height"].filter_map(
    name => tab.attribute(css(".sheet:first-child .sight"), name)
  )
  expect sight == ["20", "30", "183.9", "242.4"]
}

test "a larger minimum takes more sheets, and turns them" {
  tab = open_six()
  tab.click("Limits")
  tab.type("Minimum lettering (mm)", "5")
  tab.click("Apply and redo")
  expect drawn_sheets(tab) == "1 | 2 | 3 | 4 | 5 | 6"
  expect tab.texts(css(".summary dd")) == ["6", "6", "6", "0", "5 mm"]
}

test "limits aren't applied while one is blank, or if they would change a locked sheet" {
  tab = open_six()
  tab.click("Lock sheet 3")
  tab.click("Limits")
  tab.type("Top margin (mm)", "")
  expect tab.is_disabled("Apply and redo")
  tab.type("Top margin (mm)", "20")
  expect tab.is_visible("Sheet 3 is locked, and these limits would change it.")
    and tab.is_disabled("Apply and redo")
  tab.click("Use the usual limits")
  expect not tab.is_disabled("Apply and redo")
}

test "a new margin redraws every tracked sheet, though no scale changes" {
  set_time_limit(120s)
  tab = open_six()
  tab.click("Track changes without locking")
  tab.click("Limits")
  tab.type("Bottom margin (mm)", "5")
  tab.click("Apply and redo")
  expect scales(tab) == List.filled(6, "100%")
  expect listed(tab) == ["Sheet 1 redrawn", "Sheet 2 redrawn", "Sheet 3 redrawn"]
  expect details(tab)
    == List.filled(3, "The paper, margins or captions are new. Its figures have moved.")
}

test "the usual limits put back a margin, and keep the paper" {
  set_time_limit(120s)
  tab = open_six()
  tab.click("Limits")
  tab.type("Paper", "Letter")
  tab.type("Top margin (mm)", "30")
  tab.click("Use the usual limits")
  expect tab.value("Paper") == "letter" and tab.value("Top margin (mm)") == "25.0"
  tab.click("Apply and redo")
  expect drawn_sheets(tab) == "1 2 | 3 4 | 5 6" and scales(tab) == List.filled(6, "92%")
}

test "a double click unlocks only the sheet that it was aimed at" {
  tab = open_six_locked()
  tab.click("Limits")
  tab.type("Top margin (mm)", "20")
  tab.double_click("Unlock sheet 1 now")
  tab.click("Cancel")
  expect locked_sheets(tab) == ["Sheet 2", "Sheet 3"]
}

test "each limit is kept as it was entered" {
  tab = open_six()
  entries = [
    ("Gap between figures (mm)", "12.5"),
    ("Caption height (mm)", "6.5"),
    ("Largest scale (%)", "90"),
  ]
  tab.click("Limits")
  for (label, text) in entries { tab.type(label, text) }
  tab.click("Apply and redo")
  tab.reload()
  tab.click("Limits")
  for (label, text) in entries { expect tab.value(label) == text }
}

const narrow_gap = "The gap has to be over 3 mm. A caption is 3 mm from its own figure, and has to be farther than that from any other."

test "a gap of 3 mm or less is refused, with the reason" {
  tab = open_six()
  tab.click("Limits")
  for gap in ["0", "3"] {
    tab.type("Gap between figures (mm)", gap)
    expect tab.is_disabled("Apply and redo") and tab.texts(css(".forecast")) == [narrow_gap]
  }

  tab.type("Gap between figures (mm)", "3.1")
  tab.click("Apply and redo")
  tab.click("Limits")
  expect tab.value("Gap between figures (mm)") == "3.1"
}

test "a job that was saved with no gap opens unchanged, and its figures can be edited" {
  // Two of these only share a sheet if there's no gap.
  figures = ["1", "2", "3"].map(number => drawn(number, 170.0, 119.0, lettering: 3.2))
  tab = open_with(figures, office: Office { gap: 0.0 })
  tab.click("Lock sheet 1")
  saved = tab.stored(:unsent, "job")

  // To look at its limits isn't to have typed something.
  tab.click("Limits")
  expect tab.is_visible(narrow_gap) and tab.is_disabled("Apply and redo")
  tab.reload()
  expect tab.stored(:unsent, "job") == saved and tab.browser_messages().is_empty()

  insert(tab, "4", "170", "119", "3.2")
  tab.click("Edit FIG. 3")
  tab.type("Width (mm)", "160")
  tab.click("Save and redo the rest")
  expect drawn_sheets(tab) == "1 2 | 3 4" and locked_sheets(tab) == ["Sheet 1"]
}
