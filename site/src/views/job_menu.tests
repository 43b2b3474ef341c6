import test_tabs { BrowserTab, TabStorageArea, css, open_tab, role, wait }
import ../artwork/example_pngs { png_of }
import ../steps {
  attach, drawn_sheets, insert, locked_sheets, open_file, open_six, open_two, paste_list,
  start_opening,
}

with test_tabs

fn choose(tab: BrowserTab, item: Str) {
  tab.click("Job")
  tab.click(item)
}

test "a saved job opens in another browser, with its locks, changes and artwork" {
  set_time_limit(120s)
  tab = open_six()
  tab.type("Job title", "Door hinge")
  tab.click("Lock sheet 3")
  tab.click("Edit FIG. 1")
  attach(tab, png_of(1700, 1150))
  tab.click("Save and redo the rest")
  choose(tab, "Save to a file")
  file = tab.downloads()[0]
  expect file.name == "Door hinge.json"

  other = open_tab("/", browser: "phone")
  open_file(other, file.text())
  expect drawn_sheets(other) == "1 2 | 3 4 | 5 6" and other.value("Job title") == "Door hinge"
  expect locked_sheets(other) == ["Sheet 3"]
  expect other.texts(css(".changes strong")) == ["Sheet 1"] and other.count(css("image")) == 1
}

test "opening a file that isn't a job leaves the job as it was" {
  tab = open_six()
  open_file(tab, each(`{}`, "hello"))
  expect tab.has_text(css("dialog .danger"), "That isn't a job")
  tab.click("Cancel")
  expect drawn_sheets(tab) == "1 2 | 3 4 | 5 6"
}

test "Open a file says that it's reading, and a cancelled file leaves the job and Undo alone" {
  tab = open_six()
  start_opening(tab, `{"version":1,"artwork":[],"job":{}}`)
  expect tab.is_visible("Reading the file. It will replace the job that's open.")
  if each(true, false) { tab.click("Cancel") } else { tab.press("escape") }
  wait(1m)
  expect drawn_sheets(tab) == "1 2 | 3 4 | 5 6" and tab.is_disabled("Undo")
}

test "a job is only replaced after a yes, and Undo brings it back" {
  tab = open_six()
  choose(tab, "Start an empty job")
  tab.click("Cancel")
  expect tab.count(css(".sheet")) == 3
  choose(tab, "Start an empty job")
  tab.click("Replace")
  expect tab.is_visible("No figures yet") and tab.is_disabled("Print")
  tab.click("Undo")
  expect tab.count(css(".sheet")) == 3
}

test "the placements download with their measurements" {
  tab = open_two()
  choose(tab, "Download placements (CSV)")
  expect tab.downloads()[0].text().lines()[1..]
    == ["FIG. 1,,1,0,55,27.5,35,165,242,100.2,280", "FIG. 2,,2,90,63,74.5,34,63,252,140.5,150.3"]
}

const cut_off = `{"title":"Hinge"`
const offer = "Download the unreadable job"

test "a job that can't be read is offered in the warning, and later still in the menu" {
  tab = open_six()
  tab.click("Job")
  expect tab.is_visible("Save to a file") and not tab.is_visible(offer)
  tab.store(:unsent, "job", cut_off)
  tab.reload()
  tab.click("Download the saved job")
  tab.click("Lock sheet 1")
  tab.reload()
  choose(tab, offer)
  expect tab.downloads().map(file => file.text()) == [cut_off, cut_off]
}

// Takes every unreadable job that the menu offers.
fn rescued(tab: BrowserTab) -> List<Text> {
  before = tab.downloads().size
  tab.click("Job")
  offers = tab.texts(role(:menuitem)).filter(item => item.contains("unreadable"))
  tab.press("escape")
  for item in offers { choose(tab, item) }
  tab.downloads()[before..].map(file => file.text()).sorted()
}

test "an unreadable job is offered as it was, wherever it was kept and whatever is done next" {
  set_time_limit(5m)
  (area, key, text): (TabStorageArea, Str, Str) = each(
    (:unsent, "job", " \{ \"title\": \"Türangel 蝶番\",\r\n"),
    (:unsent, "job", ""),
    (:local, "job", `{"set":7}`),
    (:local, "job.unread", cut_off),
  )

  tab = open_tab("/")
  tab.store(area, key, text)
  expect rescued(tab) == [text]
  for clicks in ["Lock sheet 1", "Undo", "Job/Start an empty job", "Job/Open the sample"] {
    for target in clicks.split('/') { tab.click(target) }
    expect rescued(tab) == [text]
  }

  tab.reload()
  expect rescued(tab) == [text]
}

test "each of several unreadable jobs is offered, and the warning has the one that it's about" {
  set_time_limit(5m)
  tab = open_tab("/")
  var lost = List<Text>()
  areas: List<TabStorageArea> = [:local, :unsent, :unsent, :unsent]
  for index, area in areas {
    lost.push("job {index}")
    tab.store(area, "job", lost[index])
    tab.reload()
    tab.click("Download the saved job")
    expect tab.downloads().last()?.text() == lost[index]
    tab.click("Lock sheet 1")
  }

  expect rescued(tab) == lost and rescued(open_tab("/")) == lost
}

test "a job that can be read is never offered as one that can't" {
  tab = open_six()
  tab.store(:local, "job", tab.stored(:unsent, "job"))
  tab.click("Lock sheet 1")
  tab.reload()
  expect rescued(tab).is_empty()
}

test "figures can be added to a job that has the largest id, from a file or from the browser" {
  set_time_limit(120s)
  tab = open_six()
  tab.click("Lock sheet 3")
  saved = tab.stored(:unsent, "job") else panic("nothing was saved")
  edited = saved.replace(`"id":6,`, `"id":9223372036854775807,`)
  if each(true, false) {
    open_file(tab, `{"version":1,"artwork":[],"job":` + edited + "}")
  } else {
    tab.store(:unsent, "job", edited)
    tab.reload()
  }

  insert(tab, "7", "170", "115", "4")
  paste_list(tab, "8, 170, 115, 4\n9, 170, 115, 4")
  tab.click("Add and arrange")
  tab.reload()
  expect drawn_sheets(tab) == "1 2 | 3 4 | 5 6 | 7 8 | 9"
  expect tab.stored(:unsent, "job")?.contains("9223372036854775807") == true
}
