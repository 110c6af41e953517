import test_tabs { css, open_tab }

test "the saved file is the picture with its figures, and without the guides" with test_tabs {
  tab = open_tab("/")
  tab.press_in(css("#easel"), "enter")
  tab.click("Save picture")

  [file] = tab.downloads() else panic("there should be one download")
  svg = file.body.utf8_lossy()
  expect file.name == "djenne-market-day.svg"
  expect svg.starts_with("<svg") and svg.contains(`xmlns="http://www.w3.org/2000/svg"`)
  expect svg.contains("talker facing-left") and not svg.contains("guides")
}
