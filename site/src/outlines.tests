// The caption and the outlines of a row's skipped stalls, as they're read back from the page.
import test_tabs { BrowserTab, css }
import ./eye { caption, expect_stalls }
import ./ground { Cell }
import ./hand { draw_slowly, draw_slowly_through, flick_with, open_page, open_with_brush }
import ./helpers { cell, cells_at }
import ./perspective { patch }

with test_tabs

// These are all the outlines, and each is the size of a stall.
fn expect_outlines(tab: BrowserTab, middles: [Cell]) {
  expect tab.count(css(".skipped")) == middles.size
  for middle in middles {
    expect tab.count(css(".skipped[d='{patch(middle, 1.5)}']")) == 1
  }
}

// Two rows run from this row to row 29, back to back, and leave a stall's width around column 6.
fn open_with_gap(from: Int) -> BrowserTab {
  tab = open_page()
  for column in [3, 9] {
    flick_with(tab, "Stalls", cell(column, from), cell(column, 29))
  }

  tab
}

fn in_the_gap(rows: [Int]) -> List<Cell> { rows.map(row => cell(6, row)) }

test "a row down the gap between two others counts every stall, whichever end it starts from" {
  set_time_limit(120s)
  tab = open_with_gap(11)
  (from, to) = each((11, 29), (29, 11))
  draw_slowly(tab, cell(6, from), cell(6, to))
  expect caption(tab) == "Skipped 7 stalls to leave a way through."
  expect_outlines(tab, in_the_gap([11, 14, 17, 20, 23, 26, 29]))
}

test "a short row down the gap counts both of its stalls" {
  set_time_limit(120s)
  tab = open_with_gap(11)
  draw_slowly(tab, cell(6, 20), cell(6, 23))
  expect caption(tab) == "Skipped 2 stalls to leave a way through."
  expect_outlines(tab, in_the_gap([20, 23]))
}

test "a row that runs on into the gap counts the stalls that it loses there" {
  set_time_limit(120s)
  tab = open_with_gap(20)
  draw_slowly(tab, cell(6, 11), cell(6, 29))
  expect caption(tab) == "3 stalls opened. Skipped 4 stalls to leave a way through."
  expect_outlines(tab, in_the_gap([20, 23, 26, 29]))
  expect_stalls(tab, :left, in_the_gap([11, 14, 17]) + [20, 23, 26, 29].map(row => cell(3, row)))
}

test "a row across the square, between two others, counts every stall" {
  set_time_limit(120s)
  tab = open_page()
  for row in [17, 23, 20] { flick_with(tab, "Stalls", cell(-9, row), cell(9, row)) }
  expect caption(tab) == "Skipped 7 stalls to leave a way through."
  expect_outlines(tab, List.filled_by(7, i => cell(3 * i - 9, 20)))
}

test "a row along a lane into the distance counts every stall" {
  set_time_limit(120s)
  tab = open_page()
  flick_with(tab, "Lane", cell(0, 0), cell(0, 41))
  flick_with(tab, "Stalls", cell(0, 11), cell(0, 29))
  expect caption(tab) == "Skipped 7 stalls to leave a way through."
  expect_outlines(tab, List.filled_by(7, i => cell(0, 3 * i + 11)))
}

test "a row along a slanting lane counts every stall" {
  set_time_limit(120s)
  tab = open_page()
  for brush in ["Lane", "Stalls"] { flick_with(tab, brush, cell(-15, 10), cell(15, 30)) }
  expect caption(tab) == "Skipped 11 stalls to leave a way through."
  expect_outlines(tab, List.filled_by(11, i => cell(3 * i - 15, 2 * i + 10)))
}

test "a stroke that turns a corner along a lane may count fewer stalls than it would have opened" {
  set_time_limit(120s)
  corners = cells_at([(-9, 10), (6, 10), (6, 22)])
  tab = open_with_brush("Stalls")
  draw_slowly_through(tab, corners)
  expect caption(tab) == "10 stalls opened."

  tab.click("Clear")
  for brush in ["Lane", "Stalls"] {
    tab.click(brush)
    draw_slowly_through(tab, corners)
  }

  expect caption(tab) == "Skipped 9 stalls to leave a way through."
  expect tab.count(css(".pitch")) == 0 and tab.count(css(".skipped")) == 9
}

test "the stall that would close the main gate counts as skipped, even in an empty square" {
  set_time_limit(120s)
  tab = open_with_brush("Stalls")
  draw_slowly(tab, cell(-9, 1), cell(9, 1))
  expect caption(tab) == "6 stalls opened. Skipped 1 stall to leave a way through."
  expect_outlines(tab, [cell(0, 1)])
  expect_stalls(tab, :far, [-9, -6, -3, 2, 5, 8].map(column => cell(column, 1)))
}
