// Steps that the page tests share.
import json
import test_tabs { BrowserTab, css, open_tab, role, wait }
import ./artwork/example_pngs { png_of }
import ./job { Job }
import ./rules/brief { Brief }
import ./rules/examples { drawn, half }
import ./rules/figure { Figure }
import ./rules/office { Office }

pub fn open_with(figures: List<Figure>, office: Office = Office {}) -> BrowserTab {
  var job = Job(title: "Hinge")
  job.redo(Brief { figures, office }) catch _ { panic("the figures can't be arranged") }
  open_job(job)
}

pub fn open_job(job: Job) -> BrowserTab {
  tab = open_tab("/")
  tab.store(:unsent, "job", json.encode(job))
  tab.reload()
  tab
}

// Three sheets, each filled by two figures at 100%. They could shrink to 80%.
pub fn open_six() -> BrowserTab { open_with(List.filled_by(6, index => half("{index + 1}"))) }

// FIG. 1 is upright at 55%, and FIG. 2 is sideways at 63%.
pub fn open_two() -> BrowserTab {
  open_with([drawn("1", 300.0, 440.0), drawn("2", 400.0, 100.0)])
}

pub fn lock_all(tab: BrowserTab) {
  for number in 1..=tab.count(css(".sheet")) { tab.click("Lock sheet {number}") }
}

pub fn locked_sheets(tab: BrowserTab) -> List<Text> { tab.texts(css(".sheet.locked h3")) }

pub fn marked_sheets(tab: BrowserTab) -> List<Text> { tab.texts(css(".sheet:has(.approval) h3")) }

pub fn open_six_locked() -> BrowserTab {
  tab = open_six()
  lock_all(tab)
  tab
}

pub const amend = "Amend the approved sheets"

// What's amended in place, then each cause of reopening, and then the count of sheets.
pub fn offer(tab: BrowserTab) -> List<Text> { tab.texts(css(".offer dd")) }

// Fills in a new figure that takes the number of another.
pub fn describe_late_figure(tab: BrowserTab, number: Str, width: Str, height: Str, lettering: Str) {
  tab.click("Add figure")
  describe_figure(tab, number, width, height, lettering)
  tab.click("Renumber from FIG. {number} on, to make room")
}

// Each sheet's verdict, as in "Sheet 2 new".
pub fn listed(tab: BrowserTab) -> List<Text> { tab.texts(css(".changes p:first-child")) }

pub fn describe_figure(tab: BrowserTab, number: Str, width: Str, height: Str, lettering: Str) {
  tab.type("Number", number)
  tab.type("Width (mm)", width)
  tab.type("Height (mm)", height)
  tab.type("Lettering (mm)", lettering)
}

pub fn insert(tab: BrowserTab, number: Str, width: Str, height: Str, lettering: Str) {
  tab.click("Add figure")
  describe_figure(tab, number, width, height, lettering)
  tab.click("Insert and redo the rest")
}

pub fn paste_list(tab: BrowserTab, list: Str) {
  tab.click("Job")
  tab.click("Paste a list of figures…")
  tab.type(css("textarea"), list)
}

pub fn open_file(tab: BrowserTab, text: Str) {
  start_opening(tab, text)
  wait(1s)
}

pub fn start_opening(tab: BrowserTab, text: Str) {
  tab.click("Job")
  tab.click("Open a file…")
  tab.add_file("job.json", "application/json", text.bytes)
  tab.drop_files(css(".drop-zone"), ["job.json"])
}

// The captions that are drawn on each sheet, as in "1 2 | 3".
pub fn drawn_sheets(tab: BrowserTab) -> Text {
  sheets = List.filled_by(tab.count(css(".sheet")), index => {
    tab.texts(css(".sheet:nth-child({index + 1}) .caption")).join(" ")
  })

  sheets.join(" | ").replace("FIG. ", "")
}

pub fn attach(tab: BrowserTab, bytes: [u8]) {
  tab.add_file("drawing.png", "image/png", bytes)
  tab.type(css("dialog input[type=file]"), "drawing.png")
}

// Just FIG. 1, which is 120 × 80 mm with 3.2 mm lettering, and has artwork of that size.
pub fn open_with_artwork() -> BrowserTab {
  tab = open_with([])
  tab.click("Add figure")
  attach(tab, png_of(1200, 800))
  tab.type("Lettering (mm)", "3.2")
  tab.click("Insert and redo the rest")
  tab
}

// Opens a figure's form, and fills in its fixed scale.
pub fn type_fixed_scale(tab: BrowserTab, number: Str, scale: Str) {
  tab.click("Edit FIG. {number}")
  tab.type("Fixed scale (%)", scale)
}

pub fn fix_scale(tab: BrowserTab, number: Str, scale: Str) {
  type_fixed_scale(tab, number, scale)
  tab.click("Save and redo the rest")
}

// The Scale column of the table of figures.
pub fn scales(tab: BrowserTab) -> List<Text> {
  tab.click(role(:tab, "Figures"))
  shown = tab.texts(css("tbody :is(td, th):nth-child(7)"))
  tab.click(role(:tab, "Sheets"))
  shown
}

// A figure's outline on the upright paper, as in "170 × 115".
pub fn on_paper(tab: BrowserTab, number: Str) -> Text {
  ["width", "height"].filter_map(name => tab.attribute("Edit FIG. {number}", name)).join(" × ")
}

pub fn sideways_sheets(tab: BrowserTab) -> List<Text> {
  tab.texts(css(".sheet:has(header .muted) h3"))
}

// What each listed sheet's entry says, as in "Gains FIG. 3A."
pub fn details(tab: BrowserTab) -> List<Text> { tab.texts(css(".changes .detail")) }

// Why a change is refused, or the locks that are in its way.
pub fn obstacles(tab: BrowserTab) -> List<Text> { tab.texts(css(".problem p")) }
