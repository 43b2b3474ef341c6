import codec
import sha256
import test_tabs { BrowserTab, becomes_true, css, role }
import ./artwork/example_pngs { damaged_png, png_of, small_png, tagged, white_png }
import ./rules/examples { drawn }
import ./rules/figure { Artwork, Figure }
import ./steps { attach, insert, open_six, open_with }

with test_tabs

// In millimetres. There are 96 pixels to the inch.
fn paper_size(tab: BrowserTab) -> List<Text> {
  paper = tab.bounding_box(css(".sheet:first-child .paper"))
  [paper.width, paper.height].map(pixels => (pixels * 25.4 / 96.0).to_fixed(1))
}

test "every sheet prints at its true size, with nothing else, even from the table" {
  tab = open_six()
  tab.click(role(:tab, "Figures"))
  tab.set_printing(true)
  expect tab.texts(css(".heading")) == ["1/3", "2/3", "3/3"]
  expect not tab.is_visible("Sheet 1") and not tab.is_visible("Share a scale")
  expect paper_size(tab) == ["210.0", "297.0"]
}

test "a Letter sheet prints at its true size" {
  tab = open_six()
  tab.click("Limits")
  tab.type("Paper", "Letter")
  tab.click("Apply and redo")
  tab.set_printing(true)
  expect paper_size(tab) == ["215.9", "279.4"]
}

test "the changed sheets can be printed by themselves, just the once" {
  tab = open_six()
  tab.click("Lock sheet 1")
  insert(tab, "4A", "170", "20", "3.2")
  tab.click("Print these")
  expect tab.is_visible("Print without the artwork of FIGS. 3, 4, 4A?")
  tab.click("Print anyway")
  tab.set_printing(true)
  expect tab.texts(css(".heading")) == ["2/3"]
  tab.set_printing(false)
  tab.set_printing(true)
  expect tab.texts(css(".heading")) == ["1/3", "2/3", "3/3"]
}

// It fills a sheet, and names artwork that this browser doesn't have.
fn without_picture(number: Str) -> Figure {
  Figure {
    ..drawn(number, 170.0, 240.0, lettering: 3.2),
    artwork: Artwork { digest: number, across: 17, down: 24 },
  }
}

test "Print says so before it leaves out a figure's artwork" {
  tab = open_with([without_picture("1")])
  tab.click("Print")
  expect tab.is_visible("Print without the artwork of FIG. 1?")
}

test "Print only asks about the sheets that are being printed" {
  tab = open_with(["1", "2"].map(without_picture))
  tab.click("Lock sheet 1")
  tab.click("Edit FIG. 2")
  tab.type("Height (mm)", "239")
  tab.click("Save and redo the rest")
  tab.click("Print these")
  expect tab.is_visible("Print without the artwork of FIG. 2?")
  tab.click("Print anyway")
  tab.set_printing(true)
  expect tab.texts(css(".heading")) == ["2/2"]
}

// Each has a sheet. FIG. 1 has artwork, and FIG. 2 has a sketch.
fn open_drawn_and_sketched() -> BrowserTab {
  figures = ["1", "2"].map(number => drawn(number, 170.0, 240.0, lettering: 3.2))
  tab = open_with(figures.map(figure => Figure { ..figure, kind: :mechanism }))
  tab.click("Edit FIG. 1")
  attach(tab, png_of(1700, 2400))
  tab.click("Save and redo the rest")
  tab
}

test "a sketch stays on the screen, and paper says that there's no artwork" {
  tab = open_drawn_and_sketched()
  if each(true, false) {
    tab.click("Print")
    expect tab.is_visible("Print without the artwork of FIG. 2?")
    tab.click("Print anyway")
  }

  tab.set_printing(true)
  expect tab.texts(css(".sheet:nth-child(2) text")) == ["2/2", "No artwork", "FIG. 2"]
  expect tab.is_visible(css(".outline")) and not tab.is_visible(css(".sketch *"))
  tab.set_printing(false)
  expect tab.is_visible(css(".sketch *")) and not tab.is_visible("No artwork")
}

test "a sketch on a sheet that isn't being printed isn't asked about" {
  tab = open_drawn_and_sketched()
  tab.click("Track changes without locking")
  tab.click("Edit FIG. 1")
  tab.type("Height (mm)", "239")
  tab.click("Save and redo the rest")
  tab.click("Print these")
  expect tab.count(css("dialog")) == 0
  tab.set_printing(true)
  expect tab.texts(css(".heading")) == ["1/2"]
}

test "one question names the figures with no artwork, and those whose artwork isn't loaded" {
  tab = open_with([drawn("1", 50.0, 50.0), without_picture("2"), drawn("3", 50.0, 50.0)])
  tab.click("Print")
  expect tab.is_visible("Print without the artwork of FIGS. 1, 2, 3?")
  expect tab.has_text(css("dialog"), "The artwork of FIG. 2 is still loading")
  tab.click("Print anyway")
  expect tab.count(css("dialog")) == 0
}

fn digest_of(png: [u8]) -> Text { codec.hex(sha256.sha256(png)) }

// Each PNG is the artwork of a figure of 120 × 80 mm, as an earlier version would have taken it.
fn figures_showing(pngs: [List<u8>]) -> List<Figure> {
  List.filled_by(pngs.size, at => Figure {
    ..drawn("{at + 1}", 120.0, 80.0, lettering: 3.2),
    artwork: Artwork { digest: digest_of(pngs[at]), across: 1200, down: 800 },
  })
}

fn store_artwork(tab: BrowserTab, pngs: [List<u8>]) {
  for png in pngs { tab.store_file("artwork/{digest_of(png)}", png) }
  tab.reload()
}

fn open_with_stored(pngs: [List<u8>]) -> BrowserTab {
  tab = open_with(figures_showing(pngs))
  store_artwork(tab, pngs)
  expect becomes_true(5s, () => not tab.screen().contains("not loaded"))
  tab
}

test "an older job's damaged artwork has a notice in its place, and Print says why" {
  set_time_limit(120s)
  tab = open_with_stored([damaged_png(1200, 800), png_of(1200, 800)])
  expect tab.is_visible("Artwork unusable") and tab.count(css(".sheet image")) == 1
  tab.click("Print")
  expect tab.is_visible("Print without the artwork of FIG. 1?")
  expect tab.has_text(css("dialog"), "The artwork of FIG. 1 is damaged")
}

test "older artwork gets a notice if a tag turns it out of shape, but not if it's just stretched" {
  set_time_limit(120s)
  tab = open_with_stored([
    png_of(800, 800), tagged(png_of(1200, 800), 6), tagged(png_of(800, 1200), 6),
  ])
  expect tab.is_visible("Artwork unusable") and tab.count(css(".sheet image")) == 2
  tab.click("Print")
  expect tab.is_visible("Print without the artwork of FIG. 2?")
  expect tab.has_text(css("dialog"), "The artwork of FIG. 2 is tagged for a quarter turn")
}

test "Print gives each kind of reason in turn, and a saved file warns of missing artwork" {
  set_time_limit(120s)
  lost = small_png()
  pngs: List<List<u8>> = [
    white_png(),
    tagged(png_of(1200, 800), 6),
    damaged_png(1200, 800),
    lost,
    png_of(1200, 800),
  ]
  tab = open_with(figures_showing(pngs) + [drawn("6", 120.0, 80.0, lettering: 3.2)])
  tab.type("Job title", "")
  tab.press("enter")
  store_artwork(tab, pngs.filter(png => png != lost))
  expect becomes_true(5s, () => tab.count(css(".sheet text", text: "Artwork not loaded")) == 1)
  tab.click("Print")
  expect tab.is_visible("Print without the artwork of FIGS. 1, 2, 3, 4, 6?")
  reasons = [
    "Sketches aren't printed, so a figure with no artwork is only a dashed outline.",
    "The artwork of FIG. 4 is still loading, or it's missing from this browser and has to be attached again.",
    "The artwork of FIG. 3 is damaged, too large or unclear about which way up it is, so it has to be replaced.",
    "The artwork of FIG. 2 is tagged for a quarter turn, so it would be out of shape. Attach it again.",
    "The artwork of FIG. 1 is blank.",
  ]
  expect tab.is_visible(reasons.join(" "))

  tab.click("Cancel")
  tab.click("Job")
  tab.click("Save to a file")
  expect tab.downloads().map(file => file.name) == ["Drawing sheets.json"]
  expect tab.is_visible("A figure's artwork is missing from this browser, so it isn't in the file.")
}
