import test_tabs { TabStorageArea, css, open_tab, role }
import ./steps {
  describe_figure, details, drawn_sheets, listed, locked_sheets, open_six, scales, sideways_sheets,
}

with test_tabs

test "the sample shows each of its thirty figures once, in order" {
  tab = open_tab("/")
  expect tab.texts(css(".sheet .caption")) == List.filled_by(30, index => "FIG. {index + 1}")
}

test "the job that README.md takes a newcomer through runs as it's shown there" {
  set_time_limit(120s)
  tab = open_tab("/")
  tab.click("Job")
  tab.click("Start an empty job")
  tab.click("Paste a list")
  tab.type(css("textarea"), """
    1, 180, 220, 4, Front view
    2, 90, 60, 3.5, Pin
    3, 80, 100, 4, Leaf
    4, 250, 120, 4, Section
    """)
  tab.click("Add and arrange")
  expect drawn_sheets(tab) == "1 | 2 3 | 4" and sideways_sheets(tab) == ["Sheet 3"]
  expect scales(tab) == ["94%", "100%", "100%", "100%"]

  tab.click("Lock sheet 1")
  tab.click("Add figure")
  describe_figure(tab, "3A", "60", "40", "4")
  tab.click("Insert and redo the rest")
  expect drawn_sheets(tab) == "1 | 2 3 3A | 4"
  expect listed(tab) == ["Sheet 2 redrawn"] and details(tab) == ["Gains FIG. 3A."]
  expect tab.texts(css(".sheet .verdict")) == ["redrawn"]

  tab.click("Print these")
  expect tab.is_visible("Print without the artwork of FIGS. 2, 3, 3A?")
  tab.click("Print anyway")
  tab.click("Mark as sent")
  expect listed(tab).is_empty()
}

test "a lock is kept through a reload" {
  tab = open_tab("/")
  tab.click("Lock sheet 2")
  tab.reload()
  expect locked_sheets(tab) == ["Sheet 2"]
  tab.click("Unlock sheet 2")
  expect locked_sheets(tab).is_empty()
}

test "steps are undone and redone, by button or by key" {
  tab = open_tab("/")
  expect tab.is_disabled("Undo") and tab.is_disabled("Redo")
  tab.click("Lock sheet 2")
  tab.click("Lock sheet 5")
  tab.click("Undo")
  expect locked_sheets(tab) == ["Sheet 2"]
  tab.press("ctrl+z")
  expect locked_sheets(tab).is_empty()
  tab.press("ctrl+shift+z")
  tab.click("Redo")
  expect locked_sheets(tab) == ["Sheet 2", "Sheet 5"]
}

test "two tabs share the job, and neither can undo the other's work" {
  (first, second) = (open_tab("/"), open_tab("/"))
  first.click("Lock sheet 1")
  second.click("Lock sheet 2")
  expect locked_sheets(first) == ["Sheet 1", "Sheet 2"]
  expect first.is_disabled("Undo")
}

test "a saved job that breaks a promise isn't shown" {
  tab = open_tab("/")
  tab.click("Lock sheet 1")
  saved = tab.stored(:unsent, "job") else panic("nothing was saved")
  tab.store(:unsent, "job", none)
  area: TabStorageArea = each(:unsent, :local)
  tab.store(area, "job", saved.replace(`"min_lettering":3.2`, `"min_lettering":4.5`))
  tab.reload()
  expect tab.has_text(role(:alert), "couldn't be read") and locked_sheets(tab).is_empty()
}

test "a job is taken up from where earlier versions kept it" {
  tab = open_six()
  tab.click("Lock sheet 1")
  tab.store(:local, "job", tab.stored(:unsent, "job"))
  tab.store(:unsent, "job", none)
  tab.reload()
  tab.click("Lock sheet 3")
  tab.reload()
  expect locked_sheets(tab) == ["Sheet 1", "Sheet 3"]
  expect tab.value("Job title") == "Hinge"
}

test "the page fits a phone" {
  tab = open_six()
  tab.resize(360, 740)
  tab.click("Lock sheet 2")
  expect not tab.overflows_horizontally(css("html"))
  tab.click("Edit FIG. 1")
  expect not tab.overflows_horizontally(css("dialog"))
}

test "nothing that's clicked or typed at random breaks the page" {
  set_time_limit(120s)
  open_six().run_random_steps(80)
}

test "the browser asks before it drops what has been typed, wherever that is" {
  set_time_limit(120s)
  (clicks, field) = each(
    ("Job title", "Job title"),
    ("Add figure", "Width (mm)"),
    ("Edit FIG. 1", "Title"),
    ("Limits", "Top margin (mm)"),
    ("Job/Paste a list of figures…", "Number, width, height, lettering, title"),
  )

  tab = open_six()
  for has_typed in [false, true] {
    for target in clicks.split('/') { tab.click(target) }
    if has_typed { tab.type(field, "20") }
    tab.reload()
    expect tab.browser_messages().has("Leave site?") == has_typed
  }
}

test "a finished title is one step to undo, and leaves nothing to ask about" {
  tab = open_six()
  tab.type("Job title", "Door")
  tab.type("Job title", "Door hinge ")
  tab.press("enter")
  tab.click("Undo")
  expect tab.value("Job title") == "Hinge"
  tab.click("Redo")
  tab.reload()
  expect tab.value("Job title") == "Door hinge" and tab.browser_messages().is_empty()
}
