import test_tabs { css }
import ../steps { describe_figure, details, drawn_sheets, insert, open_six }

with test_tabs

test "a late figure's changes are listed, and marked on their sheets" {
  tab = open_six()
  tab.click("Lock sheet 1")
  insert(tab, "4A", "170", "20", "3.2")
  expect tab.texts(css(".changes p")) == [
    "Sheet 2 redrawn",
    "Gains FIG. 4A. FIG. 3 goes from 100% to 84%. FIG. 4 goes from 100% to 84%.",
  ]
  expect tab.texts(css(".sheet:has(.verdict) h3")) == ["Sheet 2"]

  insert(tab, "2A", "170", "240", "3.2")
  tab.reload()
  expect tab.texts(css(".changes strong")) == ["Sheet 2", "Sheet 3"]
  expect tab.texts(css(".renumbered li")) == ["1/3 is now 1/4.", "3/3 is now 4/4."]
  expect tab.texts(css(".sheet .verdict")) == ["renumbered", "new", "redrawn", "renumbered"]
}

test "the list of changes is copied whole, and starts again once it's marked as sent" {
  tab = open_six()
  tab.click("Track changes without locking")
  insert(tab, "7", "170", "240", "3.2")
  tab.click("Lock sheet 4")
  tab.click("Copy list")
  expect tab.copied() == """
    Sheet 1, renumbered: 1/3 is now 1/4.
    Sheet 2, renumbered: 2/3 is now 2/4.
    Sheet 3, renumbered: 3/3 is now 3/4.
    Sheet 4, new: Has FIG. 7.
    """
  tab.click("Mark as sent")
  expect tab.count(css(".verdict")) == 0
}

test "taking a late figure out again leaves nothing changed" {
  tab = open_six()
  tab.click("Lock sheet 1")
  insert(tab, "3A", "170", "240", "3.2")
  expect drawn_sheets(tab) == "1 2 | 3 | 3A | 4 | 5 6"
  tab.click("Edit FIG. 3A")
  tab.click("Remove")
  expect drawn_sheets(tab) == "1 2 | 3 4 | 5 6" and tab.count(css(".verdict")) == 0
}

test "a new figure isn't mistaken for one that was removed" {
  tab = open_six()
  tab.click("Lock sheet 1")
  tab.click("Edit FIG. 6")
  tab.click("Remove")
  insert(tab, "6", "170", "100", "4")
  expect details(tab) == ["Gains FIG. 6. Loses the old FIG. 6."]
}

test "renumbered figures end the list, even one that has moved to another sheet" {
  tab = open_six()
  tab.click("Track changes without locking")
  insert(tab, "7", "170", "115", "4")
  expect not tab.is_visible("Renumbered figures")
  tab.click("Add figure")
  describe_figure(tab, "6", "170", "115", "4")
  tab.click("Renumber from FIG. 6 on, to make room")
  tab.click("Insert and redo the rest")
  expect drawn_sheets(tab) == "1 2 | 3 4 | 5 6 | 7 8"
  expect tab.texts(css(".changes-panel h3")).last() == "Renumbered figures"
  expect tab.texts(css(".renumbered-figures li")) == ["FIG. 6 is now FIG. 7"]
  tab.click("Copy list")
  expect tab.copied()?.ends_with("\nRenumbered figures\nFIG. 6 is now FIG. 7") == true
}
