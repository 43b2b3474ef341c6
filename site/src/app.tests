import test_tabs { css, open_tab }

with test_tabs

test "the sample shows each of its thirty figures once, in order" {
  tab = open_tab("/")
  expect tab.texts(css(".sheet .caption")) == List.filled_by(30, index => "FIG. {index + 1}")
}
