// A stroke is under way from the moment of a press, whatever the brush and however far it has gone.
import test_tabs { css }
import ./app
import ./eye { lanes_in_plan }
import ./hand { begin_press, move_on_and_lift, open_page, pixel_of, point_to, press_lengths }
import ./helpers { block, cell }

with test_tabs

test "a stroke keeps the brush that it began with" {
  set_time_limit(120s)
  tab = open_page()
  for length in press_lengths {
    tab.click("Walkers")
    begin_press(tab, length)
    tab.press("s")
    move_on_and_lift(tab)
    expect tab.count(css(".walker")) > 0 and tab.count(css(".stall")) == 0
    tab.click("Clear")
  }
}

type Ending = cancelled_touch | undo | escape | left_window | right_button | lifted

test "however a press ends, it has first lifted the brush that the keys put down" {
  set_time_limit(120s)
  ending = Ending.all[each(0..Ending.all.size)]
  tab = open_page()
  for key in ["l", "space", "right"] { tab.press_in(css("#easel"), key) }
  spot = pixel_of(tab, cell(-8, 20))
  point_to(tab, cell(-8, 20))
  match ending {
    :cancelled_touch => tab.finger_down(css("#easel"), spot.x, spot.y)
    :right_button => tab.right_click(css("#easel"))
    else => tab.pointer_down()
  }

  by_keys = tab.stored(:unsent, "market")
  expect by_keys is not none and lanes_in_plan(tab) == block(cell(-1, 11), cell(2, 13))
  match ending {
    :cancelled_touch => tab.cancel_touch()
    :undo => tab.press("ctrl+z")
    :escape => tab.press("escape")
    :left_window => tab.hide()
    :right_button => {}
    :lifted => {
      tab.pointer_up()
      tab.click("Undo")
    }
  }

  expect tab.stored(:unsent, "market") == by_keys and tab.count(css(".tip.down")) == 0
  expect lanes_in_plan(tab) == block(cell(-1, 11), cell(2, 13))
}
