import test_tabs { BrowserTab, becomes_true, css, role }
import ../artwork/example_pngs { damaged_png, png_of, png_with, small_png, tagged }
import ../rules/examples { drawn }
import ../rules/figure { Artwork, Figure }
import ../steps {
  attach, describe_figure, details, open_six, open_with, open_with_artwork, paste_list,
}

with test_tabs

test "artwork gives a figure its outline, and is still drawn after a reload" {
  tab = open_six()
  tab.click("Add figure")
  attach(tab, small_png())
  expect tab.value("Width (mm)") == "150.0" and tab.value("Height (mm)") == "100.0"
  tab.type("Width (mm)", "120")
  tab.click("Make it 80 mm high")
  tab.click("Insert and redo the rest")
  tab.reload()
  expect becomes_true(5s, () => tab.count(css(".sheet image")) == 1)
  expect ["width", "height"].filter_map(name => tab.attribute(css(".sheet image"), name))
    == ["120", "80"]
}

test "new artwork changes a sheet, so a locked one refuses it" {
  tab = open_six()
  tab.click("Lock sheet 1")
  tab.click("Edit FIG. 1")
  attach(tab, png_of(1700, 1150))
  expect tab.is_disabled("Save and redo the rest")
  tab.click("Unlock sheet 1 now")
  tab.click("Save and redo the rest")
  expect details(tab) == ["FIG. 1 is revised."]
}

test "artwork that isn't a PNG is turned down" {
  tab = open_six()
  tab.click("Edit FIG. 1")
  attach(tab, "GIF89a".bytes)
  expect tab.is_visible("That isn't a whole PNG file.") and tab.count(css("image")) == 0
}

// As in "120.0/80.0/3.2".
fn measurements(tab: BrowserTab) -> Text {
  ["Width", "Height", "Lettering"].map(name => tab.value("{name} (mm)")).join("/")
}

fn replace_artwork(png: [u8]) -> BrowserTab {
  tab = open_with_artwork()
  tab.click("Edit FIG. 1")
  attach(tab, png)
  tab
}

test "larger artwork brings its own size, and its lettering has to be entered again" {
  tab = replace_artwork(png_of(1800, 1200))
  expect measurements(tab) == "180.0/120.0/" and tab.is_disabled("Save and redo the rest")
  expect tab.texts(css(".remeasure")) == [
    "Enter the lettering again, as measured on this artwork. Its file states a size of 180 × 120 mm, and the old outline was 120 × 80 mm.",
  ]
  tab.type("Lettering (mm)", "3.2")
  tab.click("Save and redo the rest")
  expect tab.texts(css(".sheet header .muted")) == ["sideways"] and tab.count(css(".sheet")) == 1
  expect tab.attribute("Edit FIG. 1", "data-tip") == "FIG. 1: 100%, 3.2 mm numerals"
  expect ["width", "height"].filter_map(name => tab.attribute(css(".sheet image"), name))
    == ["180", "120"]
}

test "artwork that wouldn't print is refused with the reason, and the form keeps what it had" {
  set_time_limit(120s)
  (png, reason) = each(
    (damaged_png(1800, 1200), "is damaged"),
    (png_with([], 20_000, 14_001, none), "280 million"),
  )
  tab = replace_artwork(png)
  expect tab.has_text(css("dialog .danger"), reason) and measurements(tab) == "120.0/80.0/3.2"
  expect tab.texts(css(".forecast")) == ["Still 1 sheet. No sheet changes."]
}

test "artwork within 1% of the old size keeps the lettering" {
  tab = replace_artwork(png_of(1212, 808))
  expect measurements(tab) == "121.2/80.8/3.2" and not tab.is_disabled("Save and redo the rest")
  expect tab.count(css(".remeasure")) == 0
  tab.click("Cancel")
  tab.click("Edit FIG. 1")
  attach(tab, png_of(1213, 808))
  expect measurements(tab) == "121.3/80.8/"
}

test "artwork that states no size empties the lettering, and Cancel takes all that back" {
  tab = replace_artwork(png_of(1800, 1200, per_metre: none))
  before = tab.attribute(css(".sheet image"), "href")
  expect measurements(tab) == "120.0/80.0/"
  expect tab.texts(css(".remeasure")) == [
    "Enter the lettering again, as measured on this artwork. Its file states no size, and the old outline was 120 × 80 mm.",
  ]
  tab.click("Cancel")
  expect tab.attribute(css(".sheet image"), "href") == before
  tab.click("Edit FIG. 1")
  expect measurements(tab) == "120.0/80.0/3.2" and tab.count(css(".remeasure")) == 0
}

test "artwork that states too large a size isn't given the old one" {
  tab = replace_artwork(png_of(1800, 1200, per_metre: (100, 100)))
  expect measurements(tab) == "//"
  expect tab.has_text(css(".remeasure"), "states a size of 18000 × 12000 mm")
}

test "attaching artwork a second time still gives the outline that the figure had" {
  tab = replace_artwork(png_of(1800, 1200))
  attach(tab, png_of(each(1801, 2400), 1200))
  expect tab.has_text(css(".remeasure"), "the old outline was 120 × 80 mm")
}

test "a width or a height alone is enough for new artwork to empty the lettering" {
  (field, outline) = each(("Width (mm)", "150 mm wide"), ("Height (mm)", "150 mm high"))
  tab = open_six()
  tab.click("Add figure")
  tab.type(field, "150")
  attach(tab, png_of(1500, 1500))
  expect tab.value("Lettering (mm)") == ""
  expect tab.has_text(css(".remeasure"), "the old outline was {outline}.")
}

test "a size that's typed after attaching artwork is taken" {
  tab = replace_artwork(png_of(1800, 1200))
  describe_figure(tab, "1", "90", "60", "4")
  tab.click("Save and redo the rest")
  tab.click("Edit FIG. 1")
  expect measurements(tab) == "90.0/60.0/4.0"
}

test "the form refuses a height that's over 1% from the artwork's, and gives that" {
  tab = open_with_artwork()
  tab.click("Edit FIG. 1")
  for height in ["79.2", "80.8"] {
    tab.type("Height (mm)", height)
    expect not tab.is_disabled("Save and redo the rest")
  }

  for height in ["79.1", "80.9"] {
    tab.type("Height (mm)", height)
    expect tab.is_disabled("Save and redo the rest")
    expect tab.texts(css(".forecast"))
      == ["At that width, the artwork needs a height of 80 mm, to within 1%."]
  }
}

test "the form gives the height that suits the artwork, even if no figure could be that high" {
  tab = replace_artwork(png_of(10, 1000, per_metre: none))
  tab.type("Lettering (mm)", "3.2")
  expect tab.is_disabled("Save and redo the rest") and tab.has_text(css(".forecast"), "12000 mm")
}

test "artwork whose pixels aren't square has the shape that it states" {
  png = each(
    png_of(1200, 400, per_metre: (10_000, 5000)),
    png_of(600, 800, per_metre: (5000, 10_000)),
  )
  tab = replace_artwork(png)
  expect measurements(tab) == "120.0/80.0/3.2" and not tab.is_disabled("Save and redo the rest")
  tab.type("Width (mm)", "150")
  expect tab.is_visible("Make it 100 mm high")
}

test "a quarter turn swaps the artwork's sides, along with their resolutions" {
  tab = replace_artwork(tagged(png_of(1200, 400, per_metre: (10_000, 5000)), 8))
  expect measurements(tab) == "80.0/120.0/"
  tab.type("Width (mm)", "100")
  expect tab.is_visible("Make it 150 mm high")
}

test "a job with a squashed figure still opens, and its other figures can be edited" {
  artwork = Artwork { digest: "old", across: 1200, down: 800 }
  tab = open_with([Figure { ..drawn("1", 120.0, 40.0), artwork }, drawn("2", 50.0, 50.0)])
  tab.click("Edit FIG. 2")
  tab.type("Width (mm)", "60")
  tab.click("Save and redo the rest")
  paste_list(tab, "3, 30, 30, 4")
  tab.click("Add and arrange")
  tab.click(role(:tab, "Figures"))
  for size in ["120 × 40 mm", "60 × 50 mm", "30 × 30 mm"] { expect tab.is_visible(size) }
}
