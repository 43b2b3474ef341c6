// The form's links are tested in link_fields.tests, and its fixed scale in fixed_scale_field.tests.
import test_tabs { css, open_tab, role }
import ../steps {
  describe_figure, details, drawn_sheets, insert, open_six, open_with, open_with_artwork,
}

with test_tabs

test "a late figure lands where the preview said" {
  tab = open_six()
  tab.click("Lock sheet 1")
  tab.click("Add figure")
  expect tab.value("Number") == "7"
  describe_figure(tab, "2a", "200", "300", "5")
  expect tab.texts(css(".landing")) == ["Sheet 2 at 82%, with 4.1 mm numerals"]
  expect tab.texts(css(".forecast"))
    == ["4 sheets, up from 3. Sheet 2 changes. 3 others are only renumbered."]
  tab.click("Insert and redo the rest")
  expect drawn_sheets(tab) == "1 2 | 2A | 3 4 | 5 6"
  expect tab.texts(css(".summary dd")) == ["7", "4", "0", "1", "4 mm"]
}

test "a half-filled form can't be sent, and is forgotten when it's cancelled" {
  tab = open_six()
  tab.click("Add figure")
  describe_figure(tab, "7", "100", each("", "0", "-5", "tall"), "4")
  expect tab.is_disabled("Insert and redo the rest")
  tab.press_in("Number", "enter")
  tab.click("Cancel")
  expect tab.is_disabled("Undo")
  tab.click("Add figure")
  expect tab.value("Width (mm)") == ""
}

test "the form gives one reason at a time, and mending each brings the next" {
  set_time_limit(120s)
  tab = open_with_artwork()
  tab.click("Edit FIG. 1")
  describe_figure(tab, "x", "120", "90", "")
  for label in ["Same sheet as", "Same scale as"] { tab.type(role(:field, label), "9") }
  tab.type("Fixed scale (%)", "5")
  advice = "type another figure's number, pick one from the list, or clear the text."
  steps: List<(Text, Text, Text)> = [
    ("Give it a number from 1 to 999, with or without a letter, such as 7 or 7A.", "Number", "1"),
    ("In “Same sheet as” and “Same scale as”, {advice}", "Same sheet as", ""),
    ("In “Same scale as”, {advice}", "Same scale as", ""),
    (
      "A fixed scale has to be a whole number from 10 to 400. Leave it blank to let the page choose.",
      "Fixed scale (%)",
      "",
    ),
    ("At that width, the artwork needs a height of 80 mm, to within 1%.", "Height (mm)", "80"),
    (
      "Enter its width, height and lettering, with one decimal place at most, to see where it will go.",
      "Lettering (mm)",
      "3.2",
    ),
  ]

  for (reason, label, mended) in steps {
    expect tab.texts(css(".forecast")) == [reason] and tab.is_disabled("Save and redo the rest")
    tab.type(role(:field, label), mended)
  }

  expect not tab.is_disabled("Save and redo the rest")
}

test "a figure can't split a locked sheet until that's unlocked" {
  tab = open_six()
  tab.click("Lock sheet 2")
  tab.click("Add figure")
  describe_figure(tab, "3A", "170", "20", "4")
  expect tab.is_visible("Sheet 2 is locked, and FIG. 3A would come between two of its figures.")
  expect tab.is_disabled("Insert and redo the rest")
  tab.click("Unlock sheet 2 now")
  tab.click("Insert and redo the rest")
  expect drawn_sheets(tab) == "1 2 | 3 3A 4 | 5 6"
}

test "a number that's taken is refused, unless the rest are renumbered" {
  tab = open_six()
  tab.click("Add figure")
  describe_figure(tab, "5", "170", "240", "3.2")
  expect tab.is_visible("There is already a FIG. 5.")
  tab.click("Renumber from FIG. 5 on, to make room")
  tab.click("Insert and redo the rest")
  expect drawn_sheets(tab) == "1 2 | 3 4 | 5 | 6 7"
}

test "a figure is changed or removed, unless its sheet is locked" {
  tab = open_six()
  tab.click("Lock sheet 1")
  tab.click("Edit FIG. 6")
  tab.type("Height (mm)", "240")
  tab.click("Save and redo the rest")
  expect drawn_sheets(tab) == "1 2 | 3 4 | 5 | 6"
  tab.click("Edit FIG. 4")
  tab.click("Remove")
  expect drawn_sheets(tab) == "1 2 | 3 5 | 6"
  tab.click("Edit FIG. 1")
  tab.type("Width (mm)", "100")
  expect tab.is_disabled("Save and redo the rest")
  tab.click("Remove")
  expect tab.is_visible("Sheet 1 is locked, and this would change FIG. 1 on it.")
  tab.click("Cancel")
  expect drawn_sheets(tab) == "1 2 | 3 5 | 6"
}

test "figures are entered one after another" {
  tab = open_with([])
  tab.click("Add figure")
  describe_figure(tab, "1", "50", "50", "4")
  tab.click("Insert and add another")
  expect tab.value("Number") == "2" and tab.value("Width (mm)") == "" and tab.is_focused("Number")
  describe_figure(tab, "2", "50", "50", "4")
  tab.double_click("Insert and add another")
  tab.press("escape")
  expect drawn_sheets(tab) == "1 2"
}

test "a figure that another tab adds meanwhile isn't lost" {
  tab = open_six()
  tab.click("Add figure")
  describe_figure(tab, "8", "170", "115", "4")
  insert(open_tab("/"), "7", "170", "115", "4")
  tab.click("Insert and redo the rest")
  expect drawn_sheets(tab) == "1 2 | 3 4 | 5 6 | 7 8"
}

test "a figure is kept upright, and its form remembers that" {
  tab = open_with([])
  insert(tab, "1", "250", "100", "5")
  tab.click("Track changes without locking")
  tab.click("Edit FIG. 1")
  tab.click("Never turn it sideways")
  tab.click("Save and redo the rest")
  expect details(tab) == ["Now upright. FIG. 1 goes from 100% to 68%."]
  expect tab.attribute("Edit FIG. 1", "data-tip") == "FIG. 1: 68%, 3.4 mm numerals"
  tab.press_in("Edit FIG. 1", "enter")
  expect tab.is_checked("Never turn it sideways")
}

test "a form that was left open doesn't put back lettering that another tab has corrected" {
  tab = open_six()
  tab.click("Edit FIG. 1")
  other = open_tab("/")
  other.click("Edit FIG. 1")
  other.type("Lettering (mm)", "3.2")
  other.click("Save and redo the rest")
  tab.type("Title", "Pin")
  tab.press_in("Title", "enter")
  other.click("Edit FIG. 1")
  expect other.value("Lettering (mm)") == "3.2"
  expect tab.has_text(css(".forecast"), "another tab") and tab.is_disabled("Remove")
}
