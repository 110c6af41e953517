import test_tabs { css, open_tab }

with test_tabs

test "the page opens on the square in front of the mosque" {
  tab = open_tab("/")
  expect tab.texts(css("h1")) == ["Brush In Market Day"]
  expect tab.count(css("#picture .mosque")) == 1
}
