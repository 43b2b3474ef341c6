import test_tabs { BrowserTab, css, open_tab, role }
import ../steps { open_six }

with test_tabs

table Form | button: Str   | field: Str               | text: Str {
  title    | "Edit FIG. 1" | "Title"                  | "Pin"
  width    | "Edit FIG. 1" | "Width (mm)"             | "150.5"
  height   | "Edit FIG. 2" | "Height (mm)"            | "99.5"
  margin   | "Limits"      | "Top margin (mm)"        | "20.5"
  minimum  | "Limits"      | "Minimum lettering (mm)" | "3.5"
}

fn fill(tab: BrowserTab, form: Form) {
  tab.click(form.button)
  tab.type(form.field, form.text)
}

fn is_saved(tab: BrowserTab, form: Form) -> Bool {
  tab.click(form.button)
  shown = tab.value(form.field)
  tab.press("escape")
  shown == form.text
}

test "when two tabs have forms open, the later save never takes back the earlier" {
  set_time_limit(120s)
  (earlier, later) = (each(Form.all), each(Form.all))
  slow = open_six()
  quick = open_tab("/")
  fill(slow, later)
  fill(quick, earlier)
  quick.press_in(earlier.field, "enter")
  slow.press_in(later.field, "enter")
  expect is_saved(quick, earlier)
  if earlier.button == later.button {
    expect slow.has_text(css(".forecast"), "another tab") and slow.value(later.field) == later.text
  } else {
    expect is_saved(quick, later)
  }
}

test "a form that was left open doesn't take back another tab's removal or link" {
  slow = open_six()
  quick = open_tab("/")
  fill(slow, :title)
  quick.click("Edit FIG. 1")
  if each(true, false) {
    quick.click("Remove")
  } else {
    quick.type(role(:field, "Same scale as"), "4")
    quick.click(role(:option, "FIG. 4"))
    quick.click("Save and redo the rest")
  }

  quick.click(role(:tab, "Figures"))
  before = quick.texts(css("tbody tr"))
  slow.press_in("Title", "enter")
  expect quick.texts(css("tbody tr")) == before and before.size >= 5
}
