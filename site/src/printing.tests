import test_tabs { BrowserTab, css, role }
import ./rules/examples { drawn }
import ./rules/figure { Artwork, Figure }
import ./steps { insert, open_six, open_with }

with test_tabs

// In millimetres. There are 96 pixels to the inch.
fn paper_size(tab: BrowserTab) -> List<Text> {
  paper = tab.bounding_box(css(".sheet:first-child .paper"))
  [paper.width, paper.height].map(pixels => (pixels * 25.4 / 96.0).to_fixed(1))
}

test "every sheet prints at its true size, with nothing else, even from the table" {
  tab = open_six()
  tab.click(role(:tab, "Figures"))
  tab.set_printing(true)
  expect tab.texts(css(".heading")) == ["1/3", "2/3", "3/3"]
  expect not tab.is_visible("Sheet 1") and not tab.is_visible("Share a scale")
  expect paper_size(tab) == ["210.0", "297.0"]
}

test "so does a Letter sheet" {
  tab = open_six()
  tab.click("Limits")
  tab.type("Paper", "Letter")
  tab.click("Apply and redo")
  tab.set_printing(true)
  expect paper_size(tab) == ["215.9", "279.4"]
}

test "the changed sheets can be printed by themselves, just the once" {
  tab = open_six()
  tab.click("Lock sheet 1")
  insert(tab, "4A", "170", "20", "3.2")
  tab.click("Print these")
  tab.set_printing(true)
  expect tab.texts(css(".heading")) == ["2/3"]
  tab.set_printing(false)
  tab.set_printing(true)
  expect tab.texts(css(".heading")) == ["1/3", "2/3", "3/3"]
}

// It fills a sheet, and names artwork that this browser doesn't have.
fn without_picture(number: Str) -> Figure {
  Figure {
    ..drawn(number, 170.0, 240.0, lettering: 3.2),
    artwork: Artwork { digest: number, across: 17, down: 24 },
  }
}

test "Print says so before it leaves out a figure's artwork" {
  tab = open_with([without_picture("1")])
  tab.click("Print")
  expect tab.is_visible("Print without the artwork of FIG. 1?")
}

test "it only asks about the sheets that are being printed" {
  tab = open_with(["1", "2"].map(without_picture))
  tab.click("Lock sheet 1")
  tab.click("Edit FIG. 2")
  tab.type("Height (mm)", "239")
  tab.click("Save and redo the rest")
  tab.click("Print these")
  expect tab.is_visible("Print without the artwork of FIG. 2?")
  tab.click("Print anyway")
  tab.set_printing(true)
  expect tab.texts(css(".heading")) == ["2/2"]
}
