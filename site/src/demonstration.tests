import test_tabs { css, open_tab, wait }

with test_tabs

test "the demonstration fills the square" {
  set_time_limit(120s)
  tab = open_tab("/")
  tab.click("Paint for me")
  wait(20s)

  // Its rows have 8, 8, 5, 5, 4 and 3 stalls.
  expect tab.count(css(".pitch")) == 33
  expect tab.count(css(".walker")) > 40 and tab.count(css(".talker")) >= 4
  expect tab.is_visible("Paint for me")
}

test "the demonstration gives way as soon as the sketcher takes over" {
  set_time_limit(120s)
  tab = open_tab("/")
  tab.click("Paint for me")
  wait(1500ms)
  tab.click(each("Stop", "Undo", "Clear", css("#easel")))
  tally = tab.texts(css("#tally"))
  wait(5s)
  expect tab.texts(css("#tally")) == tally and tab.is_visible("Paint for me")
}
