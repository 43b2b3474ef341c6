import test_tabs { BrowserTab, css, open_tab }
import ../artwork/example_pngs { png_of }
import ../rules/examples { drawn }
import ../steps {
  amend, attach, describe_late_figure, details, drawn_sheets, fix_scale, listed, lock_all,
  locked_sheets, marked_sheets, obstacles, offer, on_paper, open_six_locked, open_with,
  open_with_artwork, paste_list, scales, sideways_sheets, type_fixed_scale,
}

with test_tabs

fn outline(tab: BrowserTab, number: Int) -> List<Text> {
  ["x", "y", "width", "height"].filter_map(name => tab.attribute("Edit FIG. {number}", name))
}

test "a late figure between locked sheets only recaptions the later ones, as one step" {
  tab = open_six_locked()
  before = [1, 2, 3, 4, 5, 6].map(number => outline(tab, number))
  describe_late_figure(tab, "3", "170", "115", "4")
  expect offer(tab)
    == ["Sheets 2, 3: still locked, and no figure moves.", "None.", "4 sheets, up from 3."]
  tab.click(amend)
  expect drawn_sheets(tab) == "1 2 | 3 | 4 5 | 6 7"
  expect [1, 2, 4, 5, 6, 7].map(number => outline(tab, number)) == before and before[0].size == 4
  expect locked_sheets(tab) == ["Sheet 1", "Sheet 3", "Sheet 4"]
    and marked_sheets(tab) == ["Sheet 3", "Sheet 4"]
  expect tab.texts(css(".sheet .verdict")) == ["renumbered", "new", "recaptioned", "recaptioned"]
  tab.click("Copy list")
  expect tab.copied() == """
    Sheet 1, renumbered: 1/3 is now 1/4.
    Sheet 2, new: Has FIG. 3.
    Sheet 3, recaptioned: Was sheet 2. FIG. 4 was FIG. 3. FIG. 5 was FIG. 4.
    Sheet 4, recaptioned: Was sheet 3. FIG. 6 was FIG. 5. FIG. 7 was FIG. 6.
    Renumbered figures
    FIG. 3 is now FIG. 4
    FIG. 4 is now FIG. 5
    FIG. 5 is now FIG. 6
    FIG. 6 is now FIG. 7
    """
  tab.click("Undo")
  expect drawn_sheets(tab) == "1 2 | 3 4 | 5 6" and locked_sheets(tab).size == 3
  expect marked_sheets(tab).is_empty() and tab.count(css(".verdict")) == 0
}

test "a late figure within a locked sheet reopens just that one" {
  tab = open_six_locked()
  describe_late_figure(tab, "4", "60", "30", "4")
  expect offer(tab) == [
    "Sheet 3: still locked, and no figure moves.",
    "Sheet 2: FIG. 4 would come between two of its figures.",
    "Still 3 sheets.",
  ]
  tab.click(amend)
  expect drawn_sheets(tab) == "1 2 | 3 4 5 | 6 7"
  expect locked_sheets(tab) == ["Sheet 1", "Sheet 3"] and marked_sheets(tab) == ["Sheet 3"]
  expect listed(tab) == ["Sheet 2 redrawn", "Sheet 3 recaptioned"]
    and tab.count(css(".sheet .verdict")) == 2
  expect tab.texts(css(".renumbered-figures li"))
    == ["FIG. 4 is now FIG. 5", "FIG. 5 is now FIG. 6", "FIG. 6 is now FIG. 7"]
}

test "artwork of the same size is amended in place" {
  tab = open_six_locked()
  tab.click("Edit FIG. 1")
  attach(tab, png_of(1700, 1150))
  expect offer(tab) == ["Sheet 1: still locked, and no figure moves.", "None.", "Still 3 sheets."]
  tab.click(amend)
  expect marked_sheets(tab) == ["Sheet 1"] and listed(tab) == ["Sheet 1 redrawn"]
}

test "new lettering is amended in place, unless it would be too small" {
  tab = open_six_locked()
  tab.click("Edit FIG. 3")
  tab.type("Lettering (mm)", "3.2")
  tab.click(amend)
  expect marked_sheets(tab) == ["Sheet 2"]
    and tab.attribute("Edit FIG. 3", "data-tip") == "FIG. 3: 100%, 3.2 mm numerals"
  tab.click("Undo")
  tab.click("Edit FIG. 3")
  tab.type("Lettering (mm)", "3.1")
  expect offer(tab) == [
    "None.",
    "Sheet 2: the lettering of FIG. 3 would be below the minimum.",
    "4 sheets, up from 3.",
  ]
  tab.click(amend)
  expect drawn_sheets(tab) == "1 2 | 3 | 4 | 5 6" and locked_sheets(tab) == ["Sheet 1", "Sheet 4"]
  expect tab.attribute("Edit FIG. 3", "data-tip") == "FIG. 3: 104%, 3.2 mm numerals"
  expect sideways_sheets(tab) == ["Sheet 2"]
}

test "a sheet whose longer caption has no room is reopened" {
  tab = open_with([
    drawn("8", 170.0, 240.0, lettering: 3.2),
    drawn("9", 19.5, 240.0, lettering: 3.2),
    drawn("10", 142.5, 240.0, lettering: 3.2),
  ])
  lock_all(tab)
  describe_late_figure(tab, "8", "170", "240", "3.2")
  expect offer(tab) == [
    "Sheet 1: still locked, and no figure moves.",
    "Sheet 2: the new caption “FIG. 10” would cross a margin.",
    "4 sheets, up from 2.",
  ]
  tab.click(amend)
  expect drawn_sheets(tab) == "8 | 9 | 10 | 11" and locked_sheets(tab) == ["Sheet 2"]
  expect listed(tab)[..2] == ["Sheet 1 new", "Sheet 2 recaptioned"]
}

test "a figure that fits no sheet is refused for that, with no offer" {
  tab = open_six_locked()
  describe_late_figure(tab, "3", "400", "400", "3.2")
  expect tab.texts(css(".problem")) == [
    "FIG. 3 doesn't fit a sheet. Its lettering needs 100%, making it 400 × 400 mm, and there is 170 × 254 mm for a figure and its caption.",
  ]
  expect not tab.is_visible(amend)
}

test "other paper reopens every sheet, but neither Enter nor Cancel does" {
  tab = open_six_locked()
  saved = tab.stored(:unsent, "job")
  tab.click("Limits")
  tab.type("Paper", "Letter")
  expect offer(tab) == [
    "None.",
    "Sheets 1 to 3: the paper, margins or caption height would change.",
    "Still 3 sheets.",
  ]
  tab.press_in("Top margin (mm)", "enter")
  tab.click("Cancel")
  expect tab.stored(:unsent, "job") == saved
  tab.click("Limits")
  tab.type("Paper", "Letter")
  tab.click(amend)
  expect locked_sheets(tab).is_empty() and tab.count(css(".on-letter .sheet")) == 3
}

test "a pasted list can amend some sheets and reopen others, and is then used up" {
  tab = open_six_locked()
  paste_list(tab, "1, 160, 115, 4\n3, 170, 115, 3.5\n6, 170, 100, 4")
  expect offer(tab) == [
    "Sheet 2: still locked, and no figure moves.",
    "Sheets 1, 3: a figure on each would change its width or height.",
    "Still 3 sheets.",
  ]
  tab.click(amend)
  expect locked_sheets(tab) == ["Sheet 2"] and marked_sheets(tab) == ["Sheet 2"]
  tab.click("Job")
  tab.click("Paste a list of figures…")
  expect tab.value(css("textarea")) == ""
}

test "an offer takes in a sheet that another tab locks meanwhile" {
  tab = open_six_locked()
  tab.click("Unlock sheet 2")
  describe_late_figure(tab, "4", "60", "30", "4")
  expect offer(tab)[1] == "None."
  open_tab("/").click("Lock sheet 2")
  expect offer(tab)[1].starts_with("Sheet 2: ")
}

test "with twenty locked sheets, an offer is a few lines that fit a phone" {
  set_time_limit(120s)
  tab = open_with(List.filled_by(20, at => drawn("{at + 1}", 170.0, 240.0, lettering: 4.0)))
  lock_all(tab)
  tab.resize(360, 740)
  describe_late_figure(tab, "2", "170", "240", "4")
  expect offer(tab)
    == ["Sheets 2 to 20: still locked, and no figure moves.", "None.", "21 sheets, up from 20."]
  expect tab.bounding_box(css(".forecast")).height < 400.0
    and not tab.overflows_horizontally(css("dialog"))
  expect not tab.is_visible("Unlock sheet 20 now")
  tab.click(css(".forecast summary"))
  tab.click("Unlock sheet 20 now")
  expect offer(tab)[0].starts_with("Sheets 2 to 19: ")
}

test "a locked figure is fixed at its scale, or cleared, freely, and another scale is offered" {
  set_time_limit(120s)
  tab = open_six_locked()
  for (typed, shown) in [("100", "100%, fixed"), ("", "100%")] {
    fix_scale(tab, "5", typed)
    expect scales(tab)[4] == shown and locked_sheets(tab).size == 3
    expect marked_sheets(tab).is_empty() and tab.count(css(".verdict")) == 0
  }

  type_fixed_scale(tab, "5", "90")
  expect offer(tab)
    == ["None.", "Sheet 3: FIG. 5 would go from 100% to a fixed 90%.", "Still 3 sheets."]
  tab.click(amend)
  expect on_paper(tab, "5") == "153 × 103.5" and locked_sheets(tab) == ["Sheet 1", "Sheet 2"]
  expect listed(tab) == ["Sheet 3 redrawn"]
  expect details(tab) == ["FIG. 5 goes from 100% to 90%."]
}

test "a fixed scale that no sheet could take gets no offer" {
  tab = open_six_locked()
  type_fixed_scale(tab, "5", each("79", "141"))
  expect offer(tab).is_empty() and tab.has_text(css(".problem"), "fixed at")
}

test "a wider gap is an obstacle on each locked sheet, and one line of the offer" {
  set_time_limit(120s)
  tab = open_six_locked()
  tab.click("Limits")
  tab.type("Gap between figures (mm)", "9")
  expect obstacles(tab)
    == [1, 2, 3].map(number => "Sheet {number} is locked, and these limits would change it.")
  expect offer(tab)
    == ["None.", "Sheets 1 to 3: their figures would be closer than the gap.", "Still 3 sheets."]
  tab.click(amend)
  expect locked_sheets(tab).is_empty()
  expect scales(tab) == ["100%", "99%", "100%", "99%", "100%", "99%"]
}

test "a larger minimum reopens each sheet whose lettering would be below it" {
  tab = open_six_locked()
  tab.click("Limits")
  tab.type("Minimum lettering (mm)", "4.1")
  expect offer(tab) == [
    "None.",
    "Sheets 1 to 3: lettering on each would be below the minimum.",
    "6 sheets, up from 3.",
  ]
}

test "a figure whose width and lettering both change reopens its sheet for the width" {
  tab = open_six_locked()
  paste_list(tab, "3, 160, 115, 3")
  expect obstacles(tab) == ["Sheet 2 is locked, and this would change FIG. 3 on it."]
  expect offer(tab)
    == ["None.", "Sheet 2: the width or height of FIG. 3 would change.", "4 sheets, up from 3."]
}

test "a figure that has to stand upright reopens its sideways sheet" {
  set_time_limit(120s)
  tab = open_with([])
  paste_list(tab, "1, 250, 100, 5")
  tab.click("Add and arrange")
  expect sideways_sheets(tab) == ["Sheet 1"]
  tab.click("Lock sheet 1")
  tab.click("Edit FIG. 1")
  tab.click("Never turn it sideways")
  expect obstacles(tab) == ["Sheet 1 is locked, and this would change FIG. 1 on it."]
  expect offer(tab) == ["None.", "Sheet 1: FIG. 1 would have to stand upright.", "Still 1 sheet."]
  tab.click(amend)
  expect locked_sheets(tab).is_empty() and sideways_sheets(tab).is_empty()
  expect scales(tab) == ["68%"]
}

test "detaching artwork amends its sheet in place, and Print then names the figure" {
  set_time_limit(120s)
  tab = open_with_artwork()
  tab.click("Lock sheet 1")
  tab.click("Edit FIG. 1")
  tab.click("Detach the artwork")
  expect offer(tab) == ["Sheet 1: still locked, and no figure moves.", "None.", "Still 1 sheet."]
  tab.click(amend)
  expect marked_sheets(tab) == ["Sheet 1"] and tab.is_visible("Approve again")
  expect listed(tab) == ["Sheet 1 redrawn"]
  tab.click("Print")
  expect tab.is_visible("Print without the artwork of FIG. 1?")
}
