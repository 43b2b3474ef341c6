// "Same sheet as" and "Same scale as", in the figure's form.
import random
import test_tabs { BrowserTab, css, open_tab, role }
import ../rules/examples { drawn, half }
import ../steps {
  amend, describe_figure, drawn_sheets, locked_sheets, obstacles, offer, open_six, open_six_locked,
  open_with, paste_list, scales,
}

with test_tabs

test "a figure is linked to another's scale, and the other then shows the link" {
  tab = open_six()
  tab.click("Add figure")
  describe_figure(tab, "7", "200", "300", "5")
  tab.type(role(:field, "Same scale as"), "2")
  tab.click(role(:option, "FIG. 2"))
  tab.click("Insert and redo the rest")
  tab.click("Edit FIG. 2")
  expect tab.texts(css(".landing")) == ["Sheet 1 at 82%, with 3.2 mm numerals"]
  expect tab.has_text(css(".chip"), "FIG. 7")
}

test "a late figure takes the one that it has to share a sheet with" {
  tab = open_six()
  tab.click("Lock sheet 1")
  tab.click("Add figure")
  describe_figure(tab, "7", "170", "115", "4")
  tab.type(role(:field, "Same sheet as"), "6")
  tab.click(role(:option, "FIG. 6"))
  tab.click("Insert and redo the rest")
  expect drawn_sheets(tab) == "1 2 | 3 4 | 5 | 6 7"
  tab.click("Edit FIG. 7")
  expect tab.has_text(css(".chip"), "FIG. 6")
  tab.click("Remove")
  expect tab.is_visible("3 sheets, down from 4. Sheet 3 changes. 2 others are only renumbered.")
}

test "a late figure that's too large at a locked sheet's scale blames the lock" {
  tab = open_six()
  tab.click("Lock sheet 1")
  tab.click("Add figure")
  describe_figure(tab, "7", "200", "280", "4")
  tab.type(role(:field, "Same scale as"), "2")
  tab.click(role(:option, "FIG. 2"))
  expect obstacles(tab) == [
    "Sheet 1 is locked, and has FIG. 2 at 100%. FIG. 7 shares that scale, which is too large for its own sheet.",
  ]
  tab.click("Unlock sheet 1 now")
  expect tab.texts(css(".landing")) == ["Sheet 4 at 85%, with 3.4 mm numerals"]
}

test "a pasted figure doesn't inherit a link to one that another tab removed" {
  tab = open_six()
  tab.click("Edit FIG. 1")
  tab.type(role(:field, "Same scale as"), "6")
  tab.click(role(:option, "FIG. 6"))
  other = open_tab("/")
  other.click("Edit FIG. 6")
  other.click("Remove")
  tab.click("Save and redo the rest")
  tab.click("Job")
  tab.click("Paste a list of figures…")
  tab.type(css("textarea"), "9, 200, 300, 5")
  tab.click("Add and arrange")
  expect tab.attribute("Edit FIG. 1", "data-tip") == "FIG. 1: 100%, 4 mm numerals"
}

// Opens FIG. 1's form. FIG. 2 only fits a sheet at 82%.
fn edit_first_of_three() -> BrowserTab {
  tab = open_with([])
  paste_list(tab, "1, 170, 115, 4\n2, 170, 300, 4\n12, 170, 115, 4")
  tab.click("Add and arrange")
  tab.click("Edit FIG. 1")
  tab
}

test "a number that's left typed in Same scale as links that figure" {
  set_time_limit(120s)
  tab = edit_first_of_three()
  tab.type(role(:field, "Same scale as"), each("2", "FIG. 2"))
  if each(true, false) { tab.press("tab") }
  expect tab.has_text(css(".landing"), "at 82%")
  tab.click("Save and redo the rest")
  expect scales(tab) == ["82%", "82%", "100%"]
}

test "text in a link's field that names no other figure stops the save, until it's emptied" {
  set_time_limit(120s)
  tab = edit_first_of_three()
  for typed in ["9", "hinge", "1", "2, 12"] {
    tab.type(role(:field, "Same scale as"), typed)
    tab.press("tab")
    expect tab.has_text(css(".forecast"), "Same scale as")
    expect tab.is_disabled("Save and redo the rest")
    tab.press_in("Title", "enter")
  }

  tab.type(role(:field, "Same scale as"), "")
  tab.press("tab")
  tab.click("Save and redo the rest")
  expect scales(tab) == ["100%", "82%", "100%"]
}

test "a new figure shares the sheet that's left typed, and the next one starts with none" {
  tab = open_with(["1", "2"].map(half))
  tab.click("Add figure")
  describe_figure(tab, "3", "170", "115", "4")
  tab.type(role(:field, "Same sheet as"), "2")
  tab.click("Insert and add another")
  expect tab.value(role(:field, "Same sheet as")) == ""
  tab.click("Cancel")
  expect drawn_sheets(tab) == "1 | 2 3"
}

test "a link that's left typed gets the offer" {
  set_time_limit(120s)
  tab = open_six_locked()
  tab.click("Edit FIG. 3")
  tab.type(role(:field, "Same sheet as"), "2")
  expect offer(tab).last() == "4 sheets, up from 3."
  tab.click(amend)
  expect drawn_sheets(tab) == "1 | 2 3 | 4 | 5 6" and locked_sheets(tab) == ["Sheet 4"]
}

// The figures that a link's field shows, as chips or as text. It's none if the text names no other.
fn shown_partners(tab: BrowserTab, field: Str) -> List<Text>? {
  chips = tab.texts(css(".chip")).map(chip => chip.replace(" ×", ""))
  typed: List<Text> = match tab.value(field).trim() {
    "" => []
    "2" | "fig 2" => ["FIG. 2"]
    "7a" => ["FIG. 7A"]
    else => return none
  }

  Set.of(chips + typed).keys().sorted()
}

test "whatever is typed or pressed in a link's field, the form saves just the links it shows" {
  set_time_limit(5m)
  var dice = random.new(each(0..6))
  label = ["Same sheet as", "Same scale as"][dice.below(2)]
  field = role(:field, label)
  tab = open_with(["1", "2", "7A", "12"].map(number => drawn(number, 20.0, 20.0)))
  tab.click("Edit FIG. 1")
  for _ in 0..6 {
    tab.type(field, [" 2 ", "fig 2", "7a", "7a", "1", "7", "pin", ""][dice.below(8)])
    for _ in 0..dice.below(3) {
      chip = css(".chip:first-of-type button")
      match dice.below(5) {
        0 if tab.count(css("[role=option]")) > 0 =>
          tab.press_in(field, ["enter", "escape"][dice.below(2)])
        1 if tab.count(chip) > 0 => tab.press_in(chip, "enter")
        2 => tab.press_in(field, "backspace")
        3 => tab.press_in(field, "down")
        else => tab.press_in(field, "tab")
      }
    }

    shown = shown_partners(tab, field)
    tab.press_in("Title", "enter")
    if shown is none {
      expect tab.has_text(css(".forecast"), label)
    } else {
      tab.press_in("Edit FIG. 1", "enter")
      expect shown_partners(tab, field) == shown and tab.value(field) == ""
    }
  }
}
