import test_tabs { BrowserTab, css }
import ../job { Job }
import ../rules/brief { Brief }
import ../rules/examples { drawn }
import ../steps { locked_sheets, marked_sheets, open_job, open_with }

with test_tabs

// Three locked sheets. The lettering on the last two has been amended.
fn open_amended() -> BrowserTab {
  var brief = Brief {
    figures: ["1", "2", "3"].map(number => drawn(number, 170.0, 240.0, lettering: 4.0)),
  }

  var job = Job()
  job.redo(brief) catch _ { panic("the figures can't be arranged") }
  for index in 0..3 { job.set_locked(index, true) }
  for index in 1..3 { brief.figures[index].lettering = 3.5 }
  :offered(offer) = job.outcome_of(brief) else panic("only locks are in the way")
  open_job(offer.job)
}

test "an amended sheet is marked and counted until it's approved, which can be undone" {
  tab = open_amended()
  expect marked_sheets(tab) == ["Sheet 2", "Sheet 3"]
    and tab.texts(css(".approval strong")) == ["Approve again", "Approve again"]
  expect tab.texts(css(".summary .unapproved > *")) == ["To approve again", "2"]
  tab.click("Approve sheet 3")
  expect marked_sheets(tab) == ["Sheet 2"] and locked_sheets(tab).size == 3
  expect tab.texts(css(".changes strong")) == ["Sheet 2", "Sheet 3"]
  tab.click("Enlarge sheet 2")
  tab.click(css("dialog .approval button"))
  tab.click("Close")
  expect marked_sheets(tab).is_empty() and not tab.is_visible("To approve again")
  tab.click("Undo")
  expect marked_sheets(tab) == ["Sheet 2"]
}

test "unlocking drops “Approve again”, and locking approves the sheet as it is" {
  tab = open_amended()
  tab.click("Unlock sheet 2")
  expect marked_sheets(tab) == ["Sheet 3"]
  tab.click("Lock sheet 2")
  expect marked_sheets(tab) == ["Sheet 3"]
}

test "“Approve again” outlasts Mark as sent, a new title and a reload, and is never printed" {
  tab = open_amended()
  tab.click("Mark as sent")
  tab.click("Edit FIG. 2")
  tab.type("Title", "Latch")
  tab.click("Save and redo the rest")
  tab.reload()
  expect marked_sheets(tab) == ["Sheet 2", "Sheet 3"] and tab.count(css(".verdict")) == 0
  expect tab.screen().contains("Approve")
  tab.set_printing(true)
  expect tab.texts(css(".heading")).size == 3 and not tab.screen().lower_ascii().contains("approve")
}

test "“sideways” shows whole under a locked sheet, in a window 1280 pixels wide" {
  set_time_limit(120s)
  tab = open_with(List.filled_by(10, at => drawn("{at + 1}", 250.0, 150.0, lettering: 3.2)))
  tab.resize(1280, 800)
  for number in [1, 10] {
    tab.click("Lock sheet {number}")
    sheet = ".sheet:nth-child({number})"
    expect tab.texts(css("{sheet} header .muted")) == ["sideways"]
    expect not tab.overflows_horizontally(css("{sheet} header .muted"))
    expect not tab.overflows_horizontally(css("{sheet} header"))
  }
}
