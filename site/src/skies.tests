import test_tabs { css, open_tab }

test "the chosen sky colors the picture, and outlasts a reload" with test_tabs {
  tab = open_tab("/")
  expect tab.attribute(css(".sky"), "fill") == "#9fd0d6"
  tab.click("Sunset")
  tab.reload()
  expect tab.attribute(css(".sky"), "fill") == "#6a4a86" and tab.is_checked("Sunset")
}
