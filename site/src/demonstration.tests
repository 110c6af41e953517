import test_tabs { css, open_tab, wait }
import ./eye { caption, lanes_in_plan, tally }
import ./helpers { block, cell, saved_text }

with test_tabs

test "the demonstration fills the square" {
  set_time_limit(120s)
  tab = open_tab("/")
  tab.click("Paint for me")
  wait(20s)

  // Its rows have 8, 8, 5, 5, 4 and 3 stalls.
  expect tab.count(css(".pitch")) == 33
  expect tab.count(css(".walker")) > 40 and tab.count(css(".talker")) >= 4
  expect tab.is_visible("Paint for me")
}

test "the demonstration gives way as soon as the sketcher takes over" {
  set_time_limit(120s)
  tab = open_tab("/")
  tab.click("Paint for me")
  wait(1500ms)
  tab.click(each("Stop", "Undo", "Clear", css("#easel")))
  before = tally(tab)
  wait(5s)
  expect tally(tab) == before and tab.is_visible("Paint for me")
}

test "a demonstration that's been left behind doesn't wipe out strokes in another tab" {
  set_time_limit(120s)
  (left_behind, tab) = (open_tab("/"), open_tab("/"))
  left_behind.click("Paint for me")
  wait(each(300ms, 1100ms))  // That's in its first stroke, or the pause after it.
  left_behind.hide()
  for key in ["space", "right", "right", "right"] { tab.press_in(css("#easel"), key) }
  wait(3s)
  tab.press("space")
  expect tab.count(css(".stall[data-row='12']")) == 2
  wait(3s)
  expect not tab.is_disabled("Undo")
}

test "a key on the easel takes over only if it does something there" {
  (idle, working) = (["tab", "shift+tab", "x", "home"], ["left", "space", "enter", "escape"])
  key = (idle[..] + working)[each(0..8)]
  tab = open_tab("/")
  tab.click("Paint for me")
  tab.press_in(css("#easel"), key)
  expect tab.is_visible("Stop") == idle.has(key)
}

test "the demonstration leaves a lane clear, and faces its sellers to it" {
  set_time_limit(120s)

  // The first stroke goes along row 36 from column -25, where its sellers would face near.
  lanes = block(cell(-20, 35), cell(-18, 37)) + block(cell(-25, 39), cell(-4, 41))
  tab = open_tab("/")
  tab.store(:unsent, "market", saved_text([], lanes: lanes))
  tab.click("Paint for me")
  wait(1100ms)
  expect caption(tab) == "7 stalls opened. Skipped 1 stall to leave a way through."
  expect tab.count(css(".stall.facing-far[data-row='36']")) == 7 and lanes_in_plan(tab) == lanes
}
