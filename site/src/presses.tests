// A stroke is under way from the moment of a press, whatever the brush and however far it has gone.
import test_tabs { BrowserTab, css }
import ./app
import ./brushes { Brush }
import ./eye { lanes_in_plan, markup_of }
import ./hand { dab, drag, open_page, pixel_of, point_to }
import ./helpers { block, cell, saved_text, stall, walker }

with test_tabs

// The pointer is held still, has slipped, or has gone far enough for its pace to be judged.
const lengths: List<Int> = [0, 1, 5]

fn press(tab: BrowserTab, length: Int) { drag(tab, cell(0, 10), cell(length, 10), 10ms) }

fn move_on_and_lift(tab: BrowserTab) {
  point_to(tab, cell(8, 10))
  tab.pointer_up()
}

// Every brush has something to change here, and there's a walker to undo and another to redo.
fn open_with_history() -> BrowserTab {
  tab = open_page()
  tab.store(:unsent, "market", saved_text([stall(-1, 11)], lanes: [cell(1, 9)]))
  tab.click("Walkers")
  for column in [-5, 5] { dab(tab, cell(column, 20)) }
  tab.click("Undo")
  tab
}

test "dropping a stroke takes back that stroke, and nothing else" {
  set_time_limit(180s)
  brush = Brush.all[each(0..Brush.all.size)]
  tab = open_with_history()
  before = markup_of(tab)
  tab.click(brush.label)
  for length in lengths {
    for key in ["ctrl+z", "escape"] {
      press(tab, length)
      tab.press("ctrl+shift+z")
      tab.press(key)
      move_on_and_lift(tab)
      expect markup_of(tab) == before
    }
  }

  tab.click("Redo")
  expect tab.count(css(".walker")) == 2
  for _ in 0..2 { tab.click("Undo") }
  expect tab.count(css(".walker")) == 0 and tab.is_disabled("Undo")
}

test "a change in another tab drops the stroke" {
  set_time_limit(120s)
  tab = open_page()
  for length in lengths {
    theirs = saved_text([walker(length, 30)])
    press(tab, length)
    tab.store(:unsent, "market", theirs)
    move_on_and_lift(tab)
    expect tab.stored(:unsent, "market") == theirs and tab.count(css(".figure")) == 1
  }
}

test "a stroke keeps the brush that it began with" {
  set_time_limit(120s)
  tab = open_page()
  for length in lengths {
    tab.click("Walkers")
    press(tab, length)
    tab.press("s")
    move_on_and_lift(tab)
    expect tab.count(css(".walker")) > 0 and tab.count(css(".stall")) == 0
    tab.click("Clear")
  }
}

test "a pointer whose stroke is over neither drags nor lifts the next one" {
  set_time_limit(120s)
  tab = open_page()
  press(tab, lengths[each(0..3)])
  tab.press("ctrl+z")
  tab.press_in("Paint for me", "enter")
  move_on_and_lift(tab)
  expect tab.count(css(".figure:not([data-row^='3'])")) == 0 and tab.count(css(".tip.down")) == 1
}

type Ending = cancelled_touch | undo | escape | left_window | right_button | lifted

test "however a press ends, it has first lifted the brush that the keys put down" {
  set_time_limit(120s)
  ending = Ending.all[each(0..Ending.all.size)]
  tab = open_page()
  for key in ["l", "space", "right"] { tab.press_in(css("#easel"), key) }
  spot = pixel_of(tab, cell(-8, 20))
  point_to(tab, cell(-8, 20))
  match ending {
    :cancelled_touch => tab.finger_down(css("#easel"), spot.x, spot.y)
    :right_button => tab.right_click(css("#easel"))
    else => tab.pointer_down()
  }

  by_keys = tab.stored(:unsent, "market")
  expect by_keys is not none and lanes_in_plan(tab) == block(cell(-1, 11), cell(2, 13))
  match ending {
    :cancelled_touch => tab.cancel_touch()
    :undo => tab.press("ctrl+z")
    :escape => tab.press("escape")
    :left_window => tab.hide()
    :right_button => {}
    :lifted => {
      tab.pointer_up()
      tab.click("Undo")
    }
  }

  expect tab.stored(:unsent, "market") == by_keys and tab.count(css(".tip.down")) == 0
  expect lanes_in_plan(tab) == block(cell(-1, 11), cell(2, 13))
}
