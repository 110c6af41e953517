// The Lane and Sand brushes, as they're read back from the page.
import test_tabs { BrowserTab, css, open_tab }
import ./app
import ./eye { caption, expect_stalls, lanes_in_picture, lanes_in_plan, markup_of, open_market }
import ./ground { Cell }
import ./hand { dab, dab_with, drag, draw_slowly, flick_with, open_page }
import ./helpers { block, cell, saved_text, stall, walker }

with test_tabs

// The middles of five stalls, from column -6 to column 6.
fn row_of_five(row: Int) -> List<Cell> { [-6, -3, 0, 3, 6].map(column => cell(column, row)) }

test "a lane outlasts a reload, and a row of stalls leaves it clear" {
  set_time_limit(120s)
  tab = open_page()
  flick_with(tab, "Lane", cell(0, 0), cell(0, 41))
  street = block(cell(-1, 0), cell(1, 41))
  expect street.size == 126 and lanes_in_picture(tab) == street
  expect caption(tab) == "Lane laid." and not tab.is_disabled("Clear")

  tab.reload()
  flick_with(tab, "Stalls", cell(-9, 10), cell(9, 10))
  expect_stalls(tab, :near, [-9, -6, -3, 3, 6, 9].map(column => cell(column, 10)))
  expect caption(tab) == "6 stalls opened. Skipped 1 stall to leave a way through."
}

test "a new row faces a lane that's within three cells of its counters, and no farther" {
  set_time_limit(120s)
  tab = open_page()
  flick_with(tab, "Lane", cell(-12, 13), cell(12, 13))
  flick_with(tab, "Stalls", cell(-6, 8), cell(6, 8))
  expect_stalls(tab, :far, row_of_five(8))
  tab.click("Undo")
  flick_with(tab, "Stalls", cell(-6, 7), cell(6, 7))
  expect_stalls(tab, :near, row_of_five(7))
}

test "a new row faces a lane, sooner than the row across the aisle" {
  set_time_limit(120s)
  tab = open_page()
  has_lane = each(true, false)
  flick_with(tab, "Stalls", cell(-6, 16), cell(6, 16))
  if has_lane { flick_with(tab, "Lane", cell(-12, 6), cell(12, 6)) }
  flick_with(tab, "Stalls", cell(-6, 9), cell(6, 9))
  expect_stalls(tab, :near, row_of_five(16) + if has_lane { row_of_five(9) } else { [] })
  expect_stalls(tab, :far, if has_lane { [] } else { row_of_five(9) })
}

test "rows that stand back to back turn to a lane between them, and one Undo takes it all back" {
  set_time_limit(120s)
  tab = open_page()
  for row in [10, 16] { flick_with(tab, "Stalls", cell(-6, row), cell(6, row)) }
  expect_stalls(tab, :near, row_of_five(10))
  expect_stalls(tab, :far, row_of_five(16))
  (before, behind) = (markup_of(tab), css(".figure:is([data-row='8'], [data-row='18'])"))
  expect tab.count(behind) > 0

  tab.click("Lane")
  drag(tab, cell(-12, 13), cell(12, 13), 10ms)
  expect_stalls(tab, :near, row_of_five(10))
  tab.pointer_up()
  expect_stalls(tab, :far, row_of_five(10))
  expect_stalls(tab, :near, row_of_five(16))
  expect tab.count(behind) == 0 and tab.count(css(".shopper")) > 0
  expect caption(tab) == "Lane laid. Turned 10 sellers."

  after = markup_of(tab)
  tab.click("Undo")
  expect markup_of(tab) == before
  tab.click("Redo")
  tab.reload()
  expect markup_of(tab) == after
}

test "a walker makes way for a seller to turn, unless the new counter would be shut in" {
  set_time_limit(120s)
  tab = open_page()
  is_shut_in = each(false, true)
  dab_with(tab, "Stalls", cell(0, 10))
  for spot in [cell(0, 12), cell(-1, 12), cell(1, 12), cell(0, 13)][..if is_shut_in {
    4
  } else {
    1
  }] {
    dab_with(tab, "Walkers", spot)
  }

  dab_with(tab, "Lane", cell(0, 15))
  expect_stalls(tab, if is_shut_in { :near } else { :far }, [cell(0, 10)])
  expect tab.count(css(".walker")) == if is_shut_in { 4 } else { 0 }
  expect caption(tab) == if is_shut_in { "Lane laid." } else { "Lane laid. Turned 1 seller." }
}

test "the caption counts the stalls that were cleared, and then the sellers who turned" {
  tab = open_market([stall(0, 10), stall(3, 13), stall(-3, 13, facing: :far)])
  flick_with(tab, "Lane", cell(-3, 14), cell(3, 14))
  expect caption(tab) == "Lane laid. Cleared 2 stalls. Turned 1 seller."
}

test "Sand and the eraser turn nobody" {
  tab = open_market([stall(0, 10), walker(0, 12)], lanes: [cell(0, 8), cell(0, 14)])
  dab_with(tab, "Sand", cell(0, 7))
  dab_with(tab, "Eraser", cell(0, 13))
  expect lanes_in_plan(tab) == [cell(0, 14)] and tab.count(css(".visitor")) == 0
  expect_stalls(tab, :near, [cell(0, 10)])
}

test "a lane clears the stall and the group that it touches, and everyone else stays" {
  set_time_limit(120s)
  tab = open_page()
  flick_with(tab, "Stalls", cell(-6, 10), cell(6, 10))
  dab_with(tab, "Walkers", cell(0, 20))
  dab_with(tab, "Groups", cell(0, 30))
  (shoppers, own) = (tab.count(css(".shopper")), css(".visitor[cy='-8']:is([cx='-1'], [cx='1'])"))
  others = shoppers - tab.count(own)
  expect others > 0 and tab.count(css(".talker")) > 0

  flick_with(tab, "Lane", cell(0, 12), cell(0, 41))
  expect_stalls(tab, :near, [-6, -3, 3, 6].map(column => cell(column, 10)))
  expect tab.count(own) == 0 and tab.count(css(".shopper")) == others
  expect tab.count(css(".talker")) == 0 and tab.count(css(".walker[data-row='20']")) == 1
  expect caption(tab) == "Lane laid. Cleared 1 stall."
}

test "the eraser leaves a lane, and Sand makes room for a stall" {
  set_time_limit(120s)
  tab = open_page()
  flick_with(tab, "Lane", cell(0, 0), cell(0, 41))
  dab_with(tab, "Walkers", cell(0, 20))
  expect tab.count(css(".walker")) == 1
  dab_with(tab, "Eraser", cell(0, 20))
  expect tab.count(css(".walker")) == 0 and lanes_in_picture(tab).size == 126

  dab_with(tab, "Sand", cell(0, 20))
  expect lanes_in_picture(tab).size == 117 and caption(tab) == "Lane rubbed out."
  dab_with(tab, "Stalls", cell(0, 20))
  expect_stalls(tab, :near, [cell(0, 20)])
}

test "Lane and Sand ignore the pace, and Sand changes no figure" {
  set_time_limit(120s)
  tab = open_page()
  dab_with(tab, "Walkers", cell(0, 10))
  before = markup_of(tab)
  tab.click("Lane")
  draw_slowly(tab, cell(-2, 10), cell(2, 10))
  expect lanes_in_plan(tab) == block(cell(-3, 9), cell(3, 11))
  flick_with(tab, "Sand", cell(2, 10), cell(-2, 10))
  expect markup_of(tab) == before
}

test "the keys lay a lane and rub it out" {
  tab = open_tab("/")
  for key in ["l", "space", "right", "right", "space"] { tab.press_in(css("#easel"), key) }
  expect lanes_in_plan(tab) == block(cell(-1, 11), cell(3, 13))
  for key in ["n", "enter"] { tab.press(key) }
  expect lanes_in_plan(tab) == block(cell(-1, 11), cell(0, 13))
}

test "a stroke that changes nothing says why, and leaves nothing to undo" {
  set_time_limit(120s)
  tab = open_page()

  // From just outside the wall, the brush still reaches in.
  dab_with(tab, "Lane", cell(20, 10))
  expect lanes_in_plan(tab) == block(cell(19, 9), cell(19, 11))
  dab(tab, cell(20, 10))
  expect caption(tab) == "There's a lane there already."
  dab(tab, cell(0, 80))
  expect caption(tab) == "That's outside the square. Paint on the sand between the walls."
  dab_with(tab, "Sand", cell(0, 10))
  expect caption(tab) == "There's no lane there to rub out."
  tab.click("Undo")
  expect tab.is_disabled("Undo") and tab.is_disabled("Clear")
}

test "a group on a lane is skipped, and the caption counts its people" {
  tab = open_tab("/")
  for key in ["l", "space", "up", "down", "down", "up", "space", "g", "enter"] {
    tab.press_in(css("#easel"), key)
  }

  expect tab.count(css(".talker")) == 0
  expect [2, 3, 4, 5].any(n => caption(tab) == "Skipped {n} people to leave a way through.")
}

test "a short flick of Lane or the eraser acts all along its path" {
  set_time_limit(120s)
  tab = open_page()
  flick_with(tab, "Lane", cell(0, 33), cell(0, 39))
  expect lanes_in_plan(tab) == block(cell(-1, 32), cell(1, 40))

  tab.store(:unsent, "market", saved_text(List.filled_by(7, i => walker(0, 33 + i))))
  tab.reload()
  flick_with(tab, "Eraser", cell(0, 33), cell(0, 39))
  expect caption(tab) == "Rubbed out 7 figures."
}

test "on a phone, Lane and Sand follow a stroke that's only a few pixels long" {
  set_time_limit(120s)
  tab = open_page()
  tab.resize(390, 800)
  flick_with(tab, "Lane", cell(0, 25), cell(0, 41))
  expect lanes_in_plan(tab) == block(cell(-1, 24), cell(1, 41))
  tab.click("Sand")
  draw_slowly(tab, cell(0, 30), cell(0, 41))
  expect lanes_in_plan(tab) == block(cell(-1, 24), cell(1, 28))
}

test "Groups along a lane counts no more people than the stroke holds" {
  set_time_limit(120s)
  tab = open_page()
  flick_with(tab, "Lane", cell(0, 0), cell(0, 41))
  flick_with(tab, "Groups", cell(0, 1), cell(0, 39))
  expect tab.count(css(".figure")) == 0
  expect 2 <= tab.count(css(".skipped")) <= 35
  expect caption(tab) == "Skipped {tab.count(css(".skipped"))} people to leave a way through."
}
