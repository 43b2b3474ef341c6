import test_tabs { BrowserTab, css, open_tab, role }
import ../rules/examples { drawn }
import ../rules/office { Office }
import ../steps {
  amend, describe_late_figure, drawn_sheets, insert, locked_sheets, marked_sheets, offer, open_file,
  open_six_locked, open_with,
}

with test_tabs

fn remove(tab: BrowserTab, number: Int) {
  tab.click("Edit FIG. {number}")
  tab.click("Remove")
}

test "removing a locked figure reopens its sheet, as one step" {
  tab = open_six_locked()
  remove(tab, 4)
  expect offer(tab) == ["None.", "Sheet 2: FIG. 4 would be removed.", "Still 3 sheets."]
  tab.press("enter")
  expect locked_sheets(tab).size == 3
  tab.click(amend)
  expect drawn_sheets(tab) == "1 2 | 3 | 5 6" and locked_sheets(tab) == ["Sheet 1", "Sheet 3"]
  tab.click("Undo")
  expect drawn_sheets(tab) == "1 2 | 3 4 | 5 6" and locked_sheets(tab).size == 3
}

test "closing a gap puts one sheet back as it was approved, and marks one that was approved since" {
  set_time_limit(120s)
  tab = open_six_locked()
  describe_late_figure(tab, "3", "170", "115", "4")
  tab.click(amend)
  tab.click("Mark as sent")
  tab.reload()
  expect tab.count(css(".verdict")) == 0 and not tab.is_visible("Renumbered figures")
  expect marked_sheets(tab) == ["Sheet 3", "Sheet 4"]

  tab.click("Job")
  tab.click("Save to a file")
  other = open_tab("/", browser: "phone")
  open_file(other, tab.downloads()[0].text())
  expect marked_sheets(other) == ["Sheet 3", "Sheet 4"]

  other.click("Approve sheet 4")
  remove(other, 3)
  expect drawn_sheets(other) == "1 2 | 4 5 | 6 7"
  other.click("Renumber")
  expect offer(other)
    == ["Sheets 2, 3: still locked, and no figure moves.", "None.", "Still 3 sheets."]
  other.click(amend)
  expect drawn_sheets(other) == "1 2 | 3 4 | 5 6" and locked_sheets(other).size == 3
  expect marked_sheets(other) == ["Sheet 3"]
}

fn link_scales(tab: BrowserTab, numbers: [Int]) {
  for number in numbers { tab.click("Select FIG. {number}") }
  tab.click("Share a scale")
}

test "a link between two locked scales reopens the fewer sheets, or else the later" {
  set_time_limit(120s)
  (count, cause, scale, locked): (Int, Str, Str, List<Text>) = each(
    (
      3,
      "Sheet 1: has FIG. 1 at 100%. That shares a scale with FIG. 2, which is locked at 90%.",
      "90%",
      ["Sheet 2", "Sheet 3"],
    ),
    (
      2,
      "Sheet 2: has FIG. 2 at 90%. That shares a scale with FIG. 1, which is locked at 100%.",
      "100%",
      ["Sheet 1"],
    ),
  )

  tab = open_with(
    List.filled_by(count, at => drawn("{at + 1}", 170.0, 240.0, lettering: 4.0)),
    office: Office { largest_scale: 90 },
  )
  for number in 2..=count { tab.click("Lock sheet {number}") }
  tab.click("Limits")
  tab.type("Largest scale (%)", "100")
  tab.click("Apply and redo")
  tab.click("Lock sheet 1")
  tab.click(role(:tab, "Figures"))
  if count == 3 { link_scales(tab, [2, 3]) }
  link_scales(tab, [1, 2])
  tab.click("Cancel")
  expect tab.is_visible("2 ticked")
  tab.click("Share a scale")
  expect offer(tab)[..2] == ["None.", cause]
  tab.click(amend)
  expect not tab.is_visible("2 ticked") and tab.texts(css("tbody td", text: scale)).size == count
  tab.click(role(:tab, "Sheets"))
  expect locked_sheets(tab) == locked and marked_sheets(tab).is_empty()
}

test "a link that no unlocking would help is refused for that, with no offer" {
  tab = open_six_locked()
  tab.click(role(:tab, "Figures"))
  for number in [1, 6] { tab.click("Select FIG. {number}") }
  tab.click("Share a sheet")
  expect tab.is_visible(
    "FIGS. 1 to 6 have to share a sheet, and don't fit on one with readable lettering."
  )
  expect not tab.is_visible(amend)
}

test "a change that gets an offer can still be made by unlocking" {
  tab = open_six_locked()
  remove(tab, 4)
  tab.click("Unlock sheet 2 now")
  tab.click("Make the change")
  expect drawn_sheets(tab) == "1 2 | 3 | 5 6" and tab.count(css("dialog")) == 0
}

test "an offer that was left open doesn't take back another tab's change" {
  tab = open_six_locked()
  remove(tab, 4)
  insert(open_tab("/"), "7", "170", "115", "4")
  expect tab.has_text(css(".forecast"), "has changed meanwhile") and not tab.is_visible(amend)
  tab.click("Cancel")
  expect drawn_sheets(tab) == "1 2 | 3 4 | 5 6 | 7"
}
