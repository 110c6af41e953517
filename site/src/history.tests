import test_tabs { css, open_tab }
import ./app
import ./eye { expect_stalls, tally }
import ./hand { dab, drag, flick, open_page, open_with_brush, point_to }
import ./helpers { cell }

with test_tabs

test "Undo and Redo go a stroke at a time, and pass over one that changed nothing" {
  tab = open_page()
  expect tab.is_disabled("Undo") and tab.is_disabled("Redo") and tab.is_disabled("Clear")
  dab(tab, cell(0, 20))
  flick(tab, cell(-4, 8), cell(4, 8))
  walkers = tab.count(css(".walker"))
  dab(tab, cell(0, 80))

  tab.click("Undo")
  expect tab.count(css(".walker")) == 0 and tab.count(css(".talker")) > 0
  tab.press("ctrl+shift+z")
  expect tab.count(css(".walker")) == walkers and walkers > 0
}

test "Clear can be undone" {
  tab = open_page()
  dab(tab, cell(0, 20))
  before = tally(tab)
  tab.click("Clear")
  expect tally(tab) == "0 stalls · 0 visitors"
  tab.click("Undo")
  expect tally(tab) == before
}

test "Escape or Undo in the middle of a stroke drops just that stroke" {
  tab = open_page()
  dab(tab, cell(0, 20))
  drag(tab, cell(-6, 8), cell(0, 8), 10ms)
  expect tab.count(css(".walker")) > 0
  tab.press(each("escape", "ctrl+z"))
  point_to(tab, cell(6, 8))
  tab.pointer_up()
  expect tab.count(css(".walker")) == 0 and tab.count(css(".talker")) > 0
}

test "Undo goes back 200 changes" {
  set_time_limit(300s)
  tab = open_tab("/")
  tab.focus(css("#easel"))
  for change in 0..201 {
    tab.press(if change % 2 == 0 { "w" } else { "e" })
    tab.press("enter")
  }

  for _ in 0..199 { tab.press("ctrl+z") }
  expect tab.count(css(".walker")) == 0
  tab.click("Undo")
  expect tab.count(css(".walker")) == 1 and tab.is_disabled("Undo")
}

test "Redo in the middle of a stroke leaves it alone, whether or not there's anything to redo" {
  tab = open_tab("/")
  tab.focus(css("#easel"))
  if each(false, true) {
    for key in ["enter", "ctrl+z"] { tab.press(key) }
  }

  for key in ["space", "right", "right", "right", "ctrl+shift+z", "space"] { tab.press(key) }
  expect tab.count(css(".pitch")) == 2 and tab.count(css(".talker")) == 0
}

test "with the pointer held still, Undo drops just that stroke, and Redo is ignored" {
  set_time_limit(120s)
  tab = open_with_brush("Stalls")
  for column in [0, 8] { dab(tab, cell(column, 10)) }
  tab.click("Turn")
  point_to(tab, cell(0, 10))
  tab.pointer_down()
  tab.press("ctrl+z")
  tab.pointer_up()
  expect_stalls(tab, :near, [cell(0, 10), cell(8, 10)])

  tab.press("ctrl+z")
  expect_stalls(tab, :near, [cell(0, 10)])
  tab.pointer_down()
  tab.press("ctrl+shift+z")
  tab.pointer_up()
  expect_stalls(tab, :left, [cell(0, 10)])
  expect tab.count(css(".pitch")) == 1
}
