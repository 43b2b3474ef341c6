// Opens and edits the files that earlier versions of the page saved.
import test_tabs { css, open_tab }
import ../steps { drawn_sheets, locked_sheets, marked_sheets, open_file, scales }

with test_tabs

// The last version without amendments saved this, with all three sheets locked.
const old_six: Str = embed "../golden/six.json"

test "a locked figure's title, sketch and direction are saved, and change no sheet" {
  set_time_limit(120s)
  tab = open_tab("/")
  open_file(tab, old_six)
  expect locked_sheets(tab).size == 3 and marked_sheets(tab).is_empty()
  tab.click("Edit FIG. 5")
  tab.type("Title", "Latch")
  tab.type("Stand-in sketch", "Graph")
  tab.click("Never turn it sideways")
  expect tab.count(css(".offer")) == 0
  tab.click("Save and redo the rest")
  expect locked_sheets(tab).size == 3
    and marked_sheets(tab).is_empty()
    and tab.count(css(".verdict")) == 0
  tab.click("Edit FIG. 5")
  expect tab.value("Title") == "Latch" and tab.value("Stand-in sketch") == "graph"
  expect tab.is_checked("Never turn it sideways")
}

// The last version without fixed scales saved this, after amending sheet 2 and unlocking sheet 3.
const old_amended: Str = embed "../golden/amended.json"

test "an older file has the same sheets, locks and marks, and no fixed scale" {
  set_time_limit(120s)
  tab = open_tab("/")
  open_file(tab, old_amended)
  expect drawn_sheets(tab) == "1 2 | 3 4 | 5 6" and locked_sheets(tab) == ["Sheet 1", "Sheet 2"]
  expect marked_sheets(tab) == ["Sheet 2"] and scales(tab) == List.filled(6, "100%")
  tab.click("Edit FIG. 3")
  expect tab.value("Fixed scale (%)") == ""
}
