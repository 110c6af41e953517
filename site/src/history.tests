import test_tabs { css, open_tab }
import ./app
import ./eye { tally }
import ./hand { dab, flick, open_page }
import ./helpers { cell }

with test_tabs

test "Undo and Redo go a stroke at a time, and pass over one that changed nothing" {
  tab = open_page()
  expect tab.is_disabled("Undo") and tab.is_disabled("Redo") and tab.is_disabled("Clear")
  dab(tab, cell(0, 20))
  flick(tab, cell(-4, 8), cell(4, 8))
  walkers = tab.count(css(".walker"))
  dab(tab, cell(0, 80))

  tab.click("Undo")
  expect tab.count(css(".walker")) == 0 and tab.count(css(".talker")) > 0
  tab.press("ctrl+shift+z")
  expect tab.count(css(".walker")) == walkers and walkers > 0
}

test "Clear can be undone" {
  tab = open_page()
  dab(tab, cell(0, 20))
  before = tally(tab)
  tab.click("Clear")
  expect tally(tab) == "0 stalls · 0 visitors"
  tab.click("Undo")
  expect tally(tab) == before
}

test "Undo goes back 200 changes" {
  set_time_limit(300s)
  tab = open_tab("/")
  tab.focus(css("#easel"))
  for change in 0..201 {
    tab.press(if change % 2 == 0 { "w" } else { "e" })
    tab.press("enter")
  }

  for _ in 0..199 { tab.press("ctrl+z") }
  expect tab.count(css(".walker")) == 0
  tab.click("Undo")
  expect tab.count(css(".walker")) == 1 and tab.is_disabled("Undo")
}
