import test_tabs { css, open_tab }

with test_tabs

test "Space and the arrows lay a row, and Enter dabs" {
  tab = open_tab("/")
  tab.focus(css("#easel"))
  tab.press("space")
  for _ in 0..6 { tab.press("right") }
  tab.press("space")
  expect tab.texts(css("#remark")) == ["3 stalls opened."]

  for _ in 0..8 { tab.press("up") }
  tab.press("enter")
  expect tab.count(css(".talker[data-row='20']")) == 2 and tab.count(css(".stall")) == 9
}

test "a letter chooses the brush, and leaving the easel finishes the stroke" {
  tab = open_tab("/")
  tab.focus(css("#easel"))
  for key in ["w", "space", "left", "tab"] { tab.press(key) }
  expect tab.is_checked("Walkers") and tab.has_text(css("#remark"), "set off")
  expect not tab.is_disabled("Undo")
}

test "the keys are listed in a dialog" {
  tab = open_tab("/")
  tab.click("Paint with the keyboard")
  expect tab.is_visible("Paint walkers")
  tab.click("Close")
  expect not tab.is_visible("Paint walkers")
}
