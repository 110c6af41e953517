// Dropping a stroke that's under way. presses.tests has the strokes that a press lifts and keeps,
// and studio.tests drops strokes at random in its model of two tabs.
import test_tabs { BrowserTab, css, open_tab }
import ./app
import ./brushes { Brush }
import ./eye { expect_stalls, markup_of }
import ./hand {
  begin_press, dab, drag, flick_with, move_on_and_lift, open_page, open_with_brush, pixel_of,
  point_to, press_lengths,
}
import ./helpers { cell, saved_text, stall, walker }

with test_tabs

// Escape and Undo drop a stroke, and Redo doesn't.

// Every brush has something to change here, and there's a walker to undo and another to redo.
fn open_with_history() -> BrowserTab {
  tab = open_page()
  tab.store(:unsent, "market", saved_text([stall(-1, 11)], lanes: [cell(1, 9)]))
  tab.click("Walkers")
  for column in [-5, 5] { dab(tab, cell(column, 20)) }
  tab.click("Undo")
  tab
}

test "dropping a stroke takes back that stroke, and nothing else" {
  set_time_limit(180s)
  brush = Brush.all[each(0..Brush.all.size)]
  tab = open_with_history()
  before = markup_of(tab)
  tab.click(brush.label)
  for length in press_lengths {
    for key in ["ctrl+z", "escape"] {
      begin_press(tab, length)
      tab.press("ctrl+shift+z")
      tab.press(key)
      move_on_and_lift(tab)
      expect markup_of(tab) == before
    }
  }

  tab.click("Redo")
  expect tab.count(css(".walker")) == 2
  for _ in 0..2 { tab.click("Undo") }
  expect tab.count(css(".walker")) == 0 and tab.is_disabled("Undo")
}

test "Escape or Undo in the middle of a stroke drops just that stroke" {
  tab = open_page()
  dab(tab, cell(0, 20))
  drag(tab, cell(-6, 8), cell(0, 8), 10ms)
  expect tab.count(css(".walker")) > 0
  tab.press(each("escape", "ctrl+z"))
  point_to(tab, cell(6, 8))
  tab.pointer_up()
  expect tab.count(css(".walker")) == 0 and tab.count(css(".talker")) > 0
}

test "dropping a Lane stroke brings back what it had cleared" {
  set_time_limit(120s)
  tab = open_page()
  flick_with(tab, "Stalls", cell(-3, 10), cell(3, 10))
  before = markup_of(tab)
  tab.click("Lane")
  drag(tab, cell(-5, 10), cell(0, 10), 10ms)
  expect tab.count(css(".pitch")) == 1
  tab.press(each("escape", "ctrl+z"))
  tab.pointer_up()
  expect markup_of(tab) == before
}

test "with the pointer held still, Undo drops just that stroke, and Redo is ignored" {
  set_time_limit(120s)
  tab = open_with_brush("Stalls")
  for column in [0, 8] { dab(tab, cell(column, 10)) }
  tab.click("Turn")
  point_to(tab, cell(0, 10))
  tab.pointer_down()
  tab.press("ctrl+z")
  tab.pointer_up()
  expect_stalls(tab, :near, [cell(0, 10), cell(8, 10)])

  tab.press("ctrl+z")
  expect_stalls(tab, :near, [cell(0, 10)])
  tab.pointer_down()
  tab.press("ctrl+shift+z")
  tab.pointer_up()
  expect_stalls(tab, :left, [cell(0, 10)])
  expect tab.count(css(".pitch")) == 1
}

test "Redo in the middle of a stroke leaves it alone, whether or not there's anything to redo" {
  tab = open_tab("/")
  tab.focus(css("#easel"))
  if each(false, true) {
    for key in ["enter", "ctrl+z"] { tab.press(key) }
  }

  for key in ["space", "right", "right", "right", "ctrl+shift+z", "space"] { tab.press(key) }
  expect tab.count(css(".pitch")) == 2 and tab.count(css(".talker")) == 0
}

// An interruption drops one too.

test "a touch that's interrupted leaves nothing behind, and a second finger paints nothing" {
  tab = open_page()
  (from, to) = (pixel_of(tab, cell(-8, 10)), pixel_of(tab, cell(8, 10)))
  tab.finger_down(css("#easel"), from.x, from.y)
  tab.finger_move(css("#easel"), to.x, to.y)
  tab.finger_down(css("#easel"), from.x, from.y - 100.0, finger: 2)
  tab.finger_up(finger: 2)
  expect tab.count(css(".figure")) > 0 and tab.count(css(".talker")) == 0
  tab.cancel_touch()
  expect tab.count(css(".figure")) == 0
}

test "leaving the window in the middle of a stroke leaves nothing" {
  tab = open_page()
  drag(tab, cell(-6, 10), cell(0, 10), 10ms)
  expect tab.count(css(".figure")) > 0
  tab.hide()
  tab.show()
  point_to(tab, cell(6, 10))
  tab.pointer_up()
  expect tab.count(css(".figure")) == 0 and tab.is_disabled("Undo")
}

test "a change in another tab drops the stroke" {
  set_time_limit(120s)
  tab = open_page()
  for length in press_lengths {
    theirs = saved_text([walker(length, 30)])
    begin_press(tab, length)
    tab.store(:unsent, "market", theirs)
    move_on_and_lift(tab)
    expect tab.stored(:unsent, "market") == theirs and tab.count(css(".figure")) == 1
  }
}

// The pointer may still be down afterward.

test "a pointer whose stroke is over neither drags nor lifts the next one" {
  set_time_limit(120s)
  tab = open_page()
  begin_press(tab, press_lengths[each(0..3)])
  tab.press("ctrl+z")
  tab.press_in("Paint for me", "enter")
  move_on_and_lift(tab)
  expect tab.count(css(".figure:not([data-row^='3'])")) == 0 and tab.count(css(".tip.down")) == 1
}
