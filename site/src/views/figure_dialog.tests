import random
import test_tabs { BrowserTab, css, open_tab, role }
import ../rules/examples { drawn, half }
import ../steps {
  amend, describe_figure, describe_late_figure, details, drawn_sheets, fix_scale, insert,
  locked_sheets, marked_sheets, obstacles, offer, on_paper, open_file, open_six, open_six_locked,
  open_with, open_with_artwork, paste_list, scales, sideways_sheets, type_fixed_scale,
}

with test_tabs

test "a late figure lands where the preview said" {
  tab = open_six()
  tab.click("Lock sheet 1")
  tab.click("Add figure")
  expect tab.value("Number") == "7"
  describe_figure(tab, "2a", "200", "300", "5")
  expect tab.texts(css(".landing")) == ["Sheet 2 at 82%, with 4.1 mm numerals"]
  expect tab.texts(css(".forecast"))
    == ["4 sheets, up from 3. Sheet 2 changes. 3 others are only renumbered."]
  tab.click("Insert and redo the rest")
  expect drawn_sheets(tab) == "1 2 | 2A | 3 4 | 5 6"
  expect tab.texts(css(".summary dd")) == ["7", "4", "0", "1", "4 mm"]
}

test "a half-filled form can't be sent, and is forgotten when it's cancelled" {
  tab = open_six()
  tab.click("Add figure")
  describe_figure(tab, "7", "100", each("", "0", "-5", "tall"), "4")
  expect tab.is_disabled("Insert and redo the rest")
  tab.press_in("Number", "enter")
  tab.click("Cancel")
  expect tab.is_disabled("Undo")
  tab.click("Add figure")
  expect tab.value("Width (mm)") == ""
}

test "the form gives one reason at a time, and mending each brings the next" {
  set_time_limit(120s)
  tab = open_with_artwork()
  tab.click("Edit FIG. 1")
  describe_figure(tab, "x", "120", "90", "")
  for label in ["Same sheet as", "Same scale as"] { tab.type(role(:field, label), "9") }
  tab.type("Fixed scale (%)", "5")
  advice = "type another figure's number, pick one from the list, or clear the text."
  steps: List<(Text, Text, Text)> = [
    ("Give it a number from 1 to 999, with or without a letter, such as 7 or 7A.", "Number", "1"),
    ("In “Same sheet as” and “Same scale as”, {advice}", "Same sheet as", ""),
    ("In “Same scale as”, {advice}", "Same scale as", ""),
    (
      "A fixed scale has to be a whole number from 10 to 400. Leave it blank to let the page choose.",
      "Fixed scale (%)",
      "",
    ),
    ("At that width, the artwork needs a height of 80 mm, to within 1%.", "Height (mm)", "80"),
    (
      "Enter its width, height and lettering, with one decimal place at most, to see where it will go.",
      "Lettering (mm)",
      "3.2",
    ),
  ]

  for (reason, label, mended) in steps {
    expect tab.texts(css(".forecast")) == [reason] and tab.is_disabled("Save and redo the rest")
    tab.type(role(:field, label), mended)
  }

  expect not tab.is_disabled("Save and redo the rest")
}

test "a figure can't split a locked sheet until that's unlocked" {
  tab = open_six()
  tab.click("Lock sheet 2")
  tab.click("Add figure")
  describe_figure(tab, "3A", "170", "20", "4")
  expect tab.is_visible("Sheet 2 is locked, and FIG. 3A would come between two of its figures.")
  expect tab.is_disabled("Insert and redo the rest")
  tab.click("Unlock sheet 2 now")
  tab.click("Insert and redo the rest")
  expect drawn_sheets(tab) == "1 2 | 3 3A 4 | 5 6"
}

test "a number that's taken is refused, unless the rest are renumbered" {
  tab = open_six()
  tab.click("Add figure")
  describe_figure(tab, "5", "170", "240", "3.2")
  expect tab.is_visible("There is already a FIG. 5.")
  tab.click("Renumber from FIG. 5 on, to make room")
  tab.click("Insert and redo the rest")
  expect drawn_sheets(tab) == "1 2 | 3 4 | 5 | 6 7"
}

test "a figure is linked to another's scale, and the other then shows the link" {
  tab = open_six()
  tab.click("Add figure")
  describe_figure(tab, "7", "200", "300", "5")
  tab.type(role(:field, "Same scale as"), "2")
  tab.click(role(:option, "FIG. 2"))
  tab.click("Insert and redo the rest")
  tab.click("Edit FIG. 2")
  expect tab.texts(css(".landing")) == ["Sheet 1 at 82%, with 3.2 mm numerals"]
  expect tab.has_text(css(".chip"), "FIG. 7")
}

test "a figure is changed or removed, unless its sheet is locked" {
  tab = open_six()
  tab.click("Lock sheet 1")
  tab.click("Edit FIG. 6")
  tab.type("Height (mm)", "240")
  tab.click("Save and redo the rest")
  expect drawn_sheets(tab) == "1 2 | 3 4 | 5 | 6"
  tab.click("Edit FIG. 4")
  tab.click("Remove")
  expect drawn_sheets(tab) == "1 2 | 3 5 | 6"
  tab.click("Edit FIG. 1")
  tab.type("Width (mm)", "100")
  expect tab.is_disabled("Save and redo the rest")
  tab.click("Remove")
  expect tab.is_visible("Sheet 1 is locked, and this would change FIG. 1 on it.")
  tab.click("Cancel")
  expect drawn_sheets(tab) == "1 2 | 3 5 | 6"
}

// The last version without amendments saved this, with all three sheets locked.
const old_six: Str = embed "../golden/six.json"

test "a locked figure's title, sketch and direction are saved, and change no sheet" {
  set_time_limit(120s)
  tab = open_tab("/")
  open_file(tab, old_six)
  expect locked_sheets(tab).size == 3 and marked_sheets(tab).is_empty()
  tab.click("Edit FIG. 5")
  tab.type("Title", "Latch")
  tab.type("Stand-in sketch", "Graph")
  tab.click("Never turn it sideways")
  expect tab.count(css(".offer")) == 0
  tab.click("Save and redo the rest")
  expect locked_sheets(tab).size == 3
    and marked_sheets(tab).is_empty()
    and tab.count(css(".verdict")) == 0
  tab.click("Edit FIG. 5")
  expect tab.value("Title") == "Latch" and tab.value("Stand-in sketch") == "graph"
  expect tab.is_checked("Never turn it sideways")
}

test "figures are entered one after another" {
  tab = open_with([])
  tab.click("Add figure")
  describe_figure(tab, "1", "50", "50", "4")
  tab.click("Insert and add another")
  expect tab.value("Number") == "2" and tab.value("Width (mm)") == "" and tab.is_focused("Number")
  describe_figure(tab, "2", "50", "50", "4")
  tab.double_click("Insert and add another")
  tab.press("escape")
  expect drawn_sheets(tab) == "1 2"
}

test "a figure that another tab adds meanwhile isn't lost" {
  tab = open_six()
  tab.click("Add figure")
  describe_figure(tab, "8", "170", "115", "4")
  insert(open_tab("/"), "7", "170", "115", "4")
  tab.click("Insert and redo the rest")
  expect drawn_sheets(tab) == "1 2 | 3 4 | 5 6 | 7 8"
}

test "a figure is kept upright, and its form remembers that" {
  tab = open_with([])
  insert(tab, "1", "250", "100", "5")
  tab.click("Track changes without locking")
  tab.click("Edit FIG. 1")
  tab.click("Never turn it sideways")
  tab.click("Save and redo the rest")
  expect details(tab) == ["Now upright. FIG. 1 goes from 100% to 68%."]
  expect tab.attribute("Edit FIG. 1", "data-tip") == "FIG. 1: 68%, 3.4 mm numerals"
  tab.press_in("Edit FIG. 1", "enter")
  expect tab.is_checked("Never turn it sideways")
}

test "a late figure takes the one that it has to share a sheet with" {
  tab = open_six()
  tab.click("Lock sheet 1")
  tab.click("Add figure")
  describe_figure(tab, "7", "170", "115", "4")
  tab.type(role(:field, "Same sheet as"), "6")
  tab.click(role(:option, "FIG. 6"))
  tab.click("Insert and redo the rest")
  expect drawn_sheets(tab) == "1 2 | 3 4 | 5 | 6 7"
  tab.click("Edit FIG. 7")
  expect tab.has_text(css(".chip"), "FIG. 6")
  tab.click("Remove")
  expect tab.is_visible("3 sheets, down from 4. Sheet 3 changes. 2 others are only renumbered.")
}

test "a late figure that's too large at a locked sheet's scale blames the lock" {
  tab = open_six()
  tab.click("Lock sheet 1")
  tab.click("Add figure")
  describe_figure(tab, "7", "200", "280", "4")
  tab.type(role(:field, "Same scale as"), "2")
  tab.click(role(:option, "FIG. 2"))
  expect obstacles(tab) == [
    "Sheet 1 is locked, and has FIG. 2 at 100%. FIG. 7 shares that scale, which is too large for its own sheet.",
  ]
  tab.click("Unlock sheet 1 now")
  expect tab.texts(css(".landing")) == ["Sheet 4 at 85%, with 3.4 mm numerals"]
}

test "a form that was left open doesn't put back lettering that another tab has corrected" {
  tab = open_six()
  tab.click("Edit FIG. 1")
  other = open_tab("/")
  other.click("Edit FIG. 1")
  other.type("Lettering (mm)", "3.2")
  other.click("Save and redo the rest")
  tab.type("Title", "Pin")
  tab.press_in("Title", "enter")
  other.click("Edit FIG. 1")
  expect other.value("Lettering (mm)") == "3.2"
  expect tab.has_text(css(".forecast"), "another tab") and tab.is_disabled("Remove")
}

test "a pasted figure doesn't inherit a link to one that another tab removed" {
  tab = open_six()
  tab.click("Edit FIG. 1")
  tab.type(role(:field, "Same scale as"), "6")
  tab.click(role(:option, "FIG. 6"))
  other = open_tab("/")
  other.click("Edit FIG. 6")
  other.click("Remove")
  tab.click("Save and redo the rest")
  tab.click("Job")
  tab.click("Paste a list of figures…")
  tab.type(css("textarea"), "9, 200, 300, 5")
  tab.click("Add and arrange")
  expect tab.attribute("Edit FIG. 1", "data-tip") == "FIG. 1: 100%, 4 mm numerals"
}

test "a fixed scale is drawn and shown, and Undo or a blank takes it back" {
  set_time_limit(120s)
  tab = open_six()
  fix_scale(tab, "1", "85")
  expect drawn_sheets(tab) == "1 2 | 3 4 | 5 6" and on_paper(tab, "1") == "144.5 × 97.8"
  expect scales(tab) == ["85%, fixed", "100%", "100%", "100%", "100%", "100%"]
  if each(true, false) { tab.click("Undo") } else { fix_scale(tab, "1", "") }
  expect scales(tab) == ["100%", "100%", "100%", "100%", "100%", "100%"]
  expect drawn_sheets(tab) == "1 2 | 3 4 | 5 6" and on_paper(tab, "1") == "170 × 115"
}

test "a large fixed scale turns its sheet, until it's too large for one" {
  set_time_limit(120s)
  tab = open_six()
  fix_scale(tab, "3", "120")
  expect drawn_sheets(tab).starts_with("1 2 | 3 | 4") and tab.count(css(".sheet")) == 4
  expect sideways_sheets(tab) == ["Sheet 2"]
  expect on_paper(tab, "3") == "138 × 204"
  fix_scale(tab, "3", "140")
  expect tab.count(css(".sheet")) == 4 and on_paper(tab, "3") == "161 × 238"
  type_fixed_scale(tab, "3", "141")
  expect tab.has_text(css(".problem"), "FIG. 3 doesn't fit a sheet. Its scale is fixed at 141%")
  expect tab.is_disabled("Save and redo the rest")
  tab.type("Fixed scale (%)", "120")
  tab.click("Never turn it sideways")
  expect tab.has_text(
    css(".problem"),
    "FIG. 3 doesn't fit an upright sheet. Its scale is fixed at 120%",
  )
  expect tab.is_disabled("Save and redo the rest")
}

test "a fixed figure's neighbour shrinks to make room, or else takes another sheet" {
  set_time_limit(120s)
  tab = open_with(["1", "2"].map(number => drawn(number, 170.0, 140.0, lettering: 4.0)))
  expect drawn_sheets(tab) == "1 2" and scales(tab) == ["82%", "82%"]
  fix_scale(tab, "1", "84")
  expect drawn_sheets(tab) == "1 2" and scales(tab) == ["84%, fixed", "80%"]
  fix_scale(tab, "1", "85")
  expect drawn_sheets(tab) == "1 | 2" and scales(tab) == ["85%, fixed", "100%"]
}

test "a fixed scale outlasts renumbering, pasting, a reload and a saved file" {
  set_time_limit(120s)
  tab = open_six()
  fix_scale(tab, "3", "90")
  describe_late_figure(tab, "3", "170", "115", "4")
  tab.click("Insert and redo the rest")
  expected: List<Text> = ["100%", "100%", "100%", "90%, fixed", "100%", "100%", "100%"]
  expect scales(tab) == expected
  paste_list(tab, "4, 160, 100, 4")
  tab.click("Add and arrange")
  tab.reload()
  expect on_paper(tab, "4") == "144 × 90" and scales(tab) == expected
  tab.click("Job")
  tab.click("Save to a file")
  other = open_tab("/", browser: "phone")
  open_file(other, tab.downloads()[0].text())
  expect scales(other) == expected
  other.click("Edit FIG. 4")
  expect other.value("Fixed scale (%)") == "90"
}

test "a fixed scale has to be a whole number from 10 to 400" {
  set_time_limit(120s)
  tab = open_with([drawn("1", 30.0, 30.0, lettering: 32.0)])
  tab.click("Edit FIG. 1")
  for typed in ["0", "9", "401", "87.5", "full", "-85", "85%", "1e2", "99999999999999999999"] {
    tab.type("Fixed scale (%)", typed)
    expect tab.has_text(css(".forecast"), "a whole number from 10 to 400")
    expect tab.is_disabled("Save and redo the rest")
    tab.press_in("Fixed scale (%)", "enter")
  }

  for (typed, scale) in [("10", 10), (" 400 ", 400), (" ", 100)] {
    tab.type("Fixed scale (%)", typed)
    expect tab.has_text(css(".landing"), "Sheet 1 at {scale}%")
  }

  tab.click("Cancel")
  expect tab.is_disabled("Undo")
}

test "a new figure's fixed scale is blank, even after one that's fixed" {
  tab = open_with([])
  tab.click("Add figure")
  describe_figure(tab, "1", "50", "50", "4")
  tab.type("Fixed scale (%)", "90")
  tab.click("Insert and add another")
  expect tab.value("Fixed scale (%)") == ""
  tab.press("escape")
  expect scales(tab) == ["90%, fixed"]
}

// The last version without fixed scales saved this, after amending sheet 2 and unlocking sheet 3.
const old_amended: Str = embed "../golden/amended.json"

test "an older file has the same sheets, locks and marks, and no fixed scale" {
  set_time_limit(120s)
  tab = open_tab("/")
  open_file(tab, old_amended)
  expect drawn_sheets(tab) == "1 2 | 3 4 | 5 6" and locked_sheets(tab) == ["Sheet 1", "Sheet 2"]
  expect marked_sheets(tab) == ["Sheet 2"] and scales(tab) == List.filled(6, "100%")
  tab.click("Edit FIG. 3")
  expect tab.value("Fixed scale (%)") == ""
}

// Opens FIG. 1's form. FIG. 2 only fits a sheet at 82%.
fn edit_first_of_three() -> BrowserTab {
  tab = open_with([])
  paste_list(tab, "1, 170, 115, 4\n2, 170, 300, 4\n12, 170, 115, 4")
  tab.click("Add and arrange")
  tab.click("Edit FIG. 1")
  tab
}

test "a number that's left typed in Same scale as links that figure" {
  set_time_limit(120s)
  tab = edit_first_of_three()
  tab.type(role(:field, "Same scale as"), each("2", "FIG. 2"))
  if each(true, false) { tab.press("tab") }
  expect tab.has_text(css(".landing"), "at 82%")
  tab.click("Save and redo the rest")
  expect scales(tab) == ["82%", "82%", "100%"]
}

test "other text there stops the save, until the field is emptied" {
  set_time_limit(120s)
  tab = edit_first_of_three()
  for typed in ["9", "hinge", "1", "2, 12"] {
    tab.type(role(:field, "Same scale as"), typed)
    tab.press("tab")
    expect tab.has_text(css(".forecast"), "Same scale as")
    expect tab.is_disabled("Save and redo the rest")
    tab.press_in("Title", "enter")
  }

  tab.type(role(:field, "Same scale as"), "")
  tab.press("tab")
  tab.click("Save and redo the rest")
  expect scales(tab) == ["100%", "82%", "100%"]
}

test "a new figure shares the sheet that's left typed, and the next one starts with none" {
  tab = open_with(["1", "2"].map(half))
  tab.click("Add figure")
  describe_figure(tab, "3", "170", "115", "4")
  tab.type(role(:field, "Same sheet as"), "2")
  tab.click("Insert and add another")
  expect tab.value(role(:field, "Same sheet as")) == ""
  tab.click("Cancel")
  expect drawn_sheets(tab) == "1 | 2 3"
}

test "a link that's left typed gets the offer" {
  set_time_limit(120s)
  tab = open_six_locked()
  tab.click("Edit FIG. 3")
  tab.type(role(:field, "Same sheet as"), "2")
  expect offer(tab).last() == "4 sheets, up from 3."
  tab.click(amend)
  expect drawn_sheets(tab) == "1 | 2 3 | 4 | 5 6" and locked_sheets(tab) == ["Sheet 4"]
}

// The figures that a link's field shows, as chips or as text. It's none if the text names no other.
fn shown_partners(tab: BrowserTab, field: Str) -> List<Text>? {
  chips = tab.texts(css(".chip")).map(chip => chip.replace(" ×", ""))
  typed: List<Text> = match tab.value(field).trim() {
    "" => []
    "2" | "fig 2" => ["FIG. 2"]
    "7a" => ["FIG. 7A"]
    else => return none
  }

  Set.of(chips + typed).keys().sorted()
}

test "whatever is typed or pressed in a link's field, the form saves just the links it shows" {
  set_time_limit(5m)
  var dice = random.new(each(0..6))
  label = ["Same sheet as", "Same scale as"][dice.below(2)]
  field = role(:field, label)
  tab = open_with(["1", "2", "7A", "12"].map(number => drawn(number, 20.0, 20.0)))
  tab.click("Edit FIG. 1")
  for _ in 0..6 {
    tab.type(field, [" 2 ", "fig 2", "7a", "7a", "1", "7", "pin", ""][dice.below(8)])
    for _ in 0..dice.below(3) {
      chip = css(".chip:first-of-type button")
      match dice.below(5) {
        0 if tab.count(css("[role=option]")) > 0 =>
          tab.press_in(field, ["enter", "escape"][dice.below(2)])
        1 if tab.count(chip) > 0 => tab.press_in(chip, "enter")
        2 => tab.press_in(field, "backspace")
        3 => tab.press_in(field, "down")
        else => tab.press_in(field, "tab")
      }
    }

    shown = shown_partners(tab, field)
    tab.press_in("Title", "enter")
    if shown is none {
      expect tab.has_text(css(".forecast"), label)
    } else {
      tab.press_in("Edit FIG. 1", "enter")
      expect shown_partners(tab, field) == shown and tab.value(field) == ""
    }
  }
}
