// "Fixed scale (%)", in the figure's form.
import test_tabs { css, open_tab }
import ../rules/examples { drawn }
import ../steps {
  describe_figure, describe_late_figure, drawn_sheets, fix_scale, on_paper, open_file, open_six,
  open_with, paste_list, scales, sideways_sheets, type_fixed_scale,
}

with test_tabs

test "a fixed scale is drawn and shown, and Undo or a blank takes it back" {
  set_time_limit(120s)
  tab = open_six()
  fix_scale(tab, "1", "85")
  expect drawn_sheets(tab) == "1 2 | 3 4 | 5 6" and on_paper(tab, "1") == "144.5 × 97.8"
  expect scales(tab) == ["85%, fixed", "100%", "100%", "100%", "100%", "100%"]
  if each(true, false) { tab.click("Undo") } else { fix_scale(tab, "1", "") }
  expect scales(tab) == ["100%", "100%", "100%", "100%", "100%", "100%"]
  expect drawn_sheets(tab) == "1 2 | 3 4 | 5 6" and on_paper(tab, "1") == "170 × 115"
}

test "a large fixed scale turns its sheet, until it's too large for one" {
  set_time_limit(120s)
  tab = open_six()
  fix_scale(tab, "3", "120")
  expect drawn_sheets(tab).starts_with("1 2 | 3 | 4") and tab.count(css(".sheet")) == 4
  expect sideways_sheets(tab) == ["Sheet 2"]
  expect on_paper(tab, "3") == "138 × 204"
  fix_scale(tab, "3", "140")
  expect tab.count(css(".sheet")) == 4 and on_paper(tab, "3") == "161 × 238"
  type_fixed_scale(tab, "3", "141")
  expect tab.has_text(css(".problem"), "FIG. 3 doesn't fit a sheet. Its scale is fixed at 141%")
  expect tab.is_disabled("Save and redo the rest")
  tab.type("Fixed scale (%)", "120")
  tab.click("Never turn it sideways")
  expect tab.has_text(
    css(".problem"),
    "FIG. 3 doesn't fit an upright sheet. Its scale is fixed at 120%",
  )
  expect tab.is_disabled("Save and redo the rest")
}

test "a fixed figure's neighbour shrinks to make room, or else takes another sheet" {
  set_time_limit(120s)
  tab = open_with(["1", "2"].map(number => drawn(number, 170.0, 140.0, lettering: 4.0)))
  expect drawn_sheets(tab) == "1 2" and scales(tab) == ["82%", "82%"]
  fix_scale(tab, "1", "84")
  expect drawn_sheets(tab) == "1 2" and scales(tab) == ["84%, fixed", "80%"]
  fix_scale(tab, "1", "85")
  expect drawn_sheets(tab) == "1 | 2" and scales(tab) == ["85%, fixed", "100%"]
}

test "a fixed scale outlasts renumbering, pasting, a reload and a saved file" {
  set_time_limit(120s)
  tab = open_six()
  fix_scale(tab, "3", "90")
  describe_late_figure(tab, "3", "170", "115", "4")
  tab.click("Insert and redo the rest")
  expected: List<Text> = ["100%", "100%", "100%", "90%, fixed", "100%", "100%", "100%"]
  expect scales(tab) == expected
  paste_list(tab, "4, 160, 100, 4")
  tab.click("Add and arrange")
  tab.reload()
  expect on_paper(tab, "4") == "144 × 90" and scales(tab) == expected
  tab.click("Job")
  tab.click("Save to a file")
  other = open_tab("/", browser: "phone")
  open_file(other, tab.downloads()[0].text())
  expect scales(other) == expected
  other.click("Edit FIG. 4")
  expect other.value("Fixed scale (%)") == "90"
}

test "a fixed scale has to be a whole number from 10 to 400" {
  set_time_limit(120s)
  tab = open_with([drawn("1", 30.0, 30.0, lettering: 32.0)])
  tab.click("Edit FIG. 1")
  for typed in ["0", "9", "401", "87.5", "full", "-85", "85%", "1e2", "99999999999999999999"] {
    tab.type("Fixed scale (%)", typed)
    expect tab.has_text(css(".forecast"), "a whole number from 10 to 400")
    expect tab.is_disabled("Save and redo the rest")
    tab.press_in("Fixed scale (%)", "enter")
  }

  for (typed, scale) in [("10", 10), (" 400 ", 400), (" ", 100)] {
    tab.type("Fixed scale (%)", typed)
    expect tab.has_text(css(".landing"), "Sheet 1 at {scale}%")
  }

  tab.click("Cancel")
  expect tab.is_disabled("Undo")
}

test "a new figure's fixed scale is blank, even after one that's fixed" {
  tab = open_with([])
  tab.click("Add figure")
  describe_figure(tab, "1", "50", "50", "4")
  tab.type("Fixed scale (%)", "90")
  tab.click("Insert and add another")
  expect tab.value("Fixed scale (%)") == ""
  tab.press("escape")
  expect scales(tab) == ["90%, fixed"]
}
