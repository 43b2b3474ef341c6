import test_tabs { becomes_true, css }
import ../png_header { small_png }
import ../steps { attach, open_six }

with test_tabs

test "artwork gives a figure its outline, and is still drawn after a reload" {
  tab = open_six()
  tab.click("Add figure")
  attach(tab, small_png())
  expect tab.value("Width (mm)") == "150.0" and tab.value("Height (mm)") == "100.0"
  tab.type("Width (mm)", "120")
  tab.click("Make it 80 mm high")
  tab.click("Insert and redo the rest")
  tab.reload()
  expect becomes_true(5s, () => tab.count(css(".sheet image")) == 1)
  expect ["width", "height"].filter_map(name => tab.attribute(css(".sheet image"), name))
    == ["120", "80"]
}

test "new artwork changes a sheet, so a locked one refuses it" {
  tab = open_six()
  tab.click("Lock sheet 1")
  tab.click("Edit FIG. 1")
  attach(tab, small_png())
  expect tab.is_disabled("Save and redo the rest")
  tab.click("Unlock sheet 1 now")
  tab.click("Save and redo the rest")
  expect tab.texts(css(".changes .detail")) == ["FIG. 1 is revised."]
}

test "another kind of file is turned down" {
  tab = open_six()
  tab.click("Edit FIG. 1")
  attach(tab, "GIF89a".bytes)
  expect tab.is_visible("That isn't a whole PNG file.") and tab.count(css("image")) == 0
}
