// Which way the sellers face, as it's read back from the page.
import test_tabs { BrowserTab, css, wait }
import ./eye { caption, expect_stalls, open_market, tally }
import ./ground { Cell, Side }
import ./hand {
  dab, dab_with, draw_slowly, draw_slowly_through, open_page, open_with_brush, pixel_of, point_to,
}
import ./helpers { cell, cells_at, stall, walker }
import ./shapes

with test_tabs

// Leaves the Stalls brush chosen.
fn open_with_walkers(spots: [Cell]) -> BrowserTab {
  tab = open_with_brush("Walkers")
  for spot in spots { dab(tab, spot) }
  expect tab.count(css(".walker")) == spots.size
  tab.click("Stalls")
  tab
}

test "a passer-by leaves a gap in a row, and turns nobody away from the aisle" {
  set_time_limit(120s)
  tab = open_with_walkers([cell(0, 8)])
  draw_slowly(tab, cell(-6, 10), cell(6, 10))
  expect_stalls(tab, :near, [-6, -3, 1, 4].map(column => cell(column, 10)))
  expect caption(tab) == "4 stalls opened. Skipped 1 stall to leave a way through."
}

test "a passer-by turns nobody's back on the row across the aisle" {
  set_time_limit(120s)
  tab = open_with_brush("Stalls")
  draw_slowly(tab, cell(-6, 16), cell(6, 16))
  dab_with(tab, "Walkers", cell(0, 11))
  tab.click("Stalls")
  draw_slowly(tab, cell(-6, 9), cell(6, 9))
  expect_stalls(tab, :near, [-6, -3, 0, 3, 6].map(column => cell(column, 16)))
  expect_stalls(tab, :far, [-6, -3, 1, 4].map(column => cell(column, 9)))
}

test "a passer-by turns nobody in a row that runs into the distance" {
  set_time_limit(120s)
  tab = open_with_walkers([cell(-7, 16)])
  draw_slowly(tab, cell(-9, 10), cell(-9, 22))
  expect_stalls(tab, :right, [10, 13, 17, 20].map(row => cell(-9, row)))
  expect tab.count(css(".pitch")) == 4
}

test "a stall is skipped if someone stands at its counter, and leaves nothing to undo" {
  tab = open_with_walkers([cell(0, 8)])
  dab(tab, cell(0, 10))
  expect tally(tab) == "0 stalls · 1 visitor"
  expect caption(tab) == "Skipped 1 stall to leave a way through."
  tab.click("Undo")
  expect tab.count(css(".figure")) == 0
}

test "a stall is skipped if the cell in front of its counter would be shut in" {
  tab = open_with_walkers([cell(-1, 8), cell(1, 8), cell(0, 7)])
  dab(tab, cell(0, 10))
  expect tally(tab) == "0 stalls · 3 visitors"
  expect caption(tab) == "Skipped 1 stall to leave a way through."
}

test "a stall with one side against the wall opens on the other, however cramped that is" {
  tab = open_with_brush("Stalls")
  draw_slowly(tab, cell(8, 5), cell(8, 8))
  dab(tab, cell(8, 1))
  expect_stalls(tab, :left, [cell(8, 5), cell(8, 8)])
  expect_stalls(tab, :far, [cell(8, 1)])
}

test "a saved seller isn't turned, even with their back to the aisle" {
  tab = open_market([walker(0, 8), stall(0, 10, facing: :far)])
  expect tally(tab) == "1 stall · 1 visitor"
  expect_stalls(tab, :far, [cell(0, 10)])
}

test "a slanting row faces near all along, though the hand wobbles" {
  set_time_limit(120s)
  tab = open_with_brush("Stalls")
  wobbles = each(true, false)
  point_to(tab, cell(-15, 10))
  tab.pointer_down()
  for next in cell(-15, 10).line_to(cell(15, 30)) {
    point_to(tab, if wobbles and next == cell(-12, 12) { cell(-12, 11) } else { next })
  }

  tab.pointer_up()
  stalls = tab.count(css(".pitch"))
  expect stalls >= 10 and tab.count(css(".stall.facing-near")) == 3 * stalls
  if not wobbles {
    expect_stalls(tab, :near, List.filled_by(11, i => cell(3 * i - 15, 2 * i + 10)))
  }
}

test "a stroke that's dead straight on the screen faces one side of itself" {
  set_time_limit(120s)
  tab = open_page()
  (from, to) = (pixel_of(tab, cell(9, 13)), pixel_of(tab, cell(-22, 33)))
  moves = ((to - from).length() / 4.0).to_int_clamped(2, 999)
  point_to(tab, cell(9, 13))
  tab.pointer_down()
  for share in shapes.spaced(0.0, 1.0, moves + 1)[1..] {
    wait(20ms)
    pixel = from + (to - from) * share
    tab.point_at(css("#easel"), pixel.x, pixel.y)
  }

  tab.pointer_up()
  stalls = tab.count(css(".pitch"))
  expect stalls >= 9 and tab.count(css(".stall:is(.facing-near, .facing-left)")) == 3 * stalls
}

test "round gentle bends, the sellers keep to one side of the stroke" {
  set_time_limit(120s)
  tab = open_with_brush("Stalls")
  draw_slowly_through(tab, cells_at([(-12, 10), (-3, 10), (6, 16), (9, 28)]))
  expect caption(tab) == "10 stalls opened."
  expect_stalls(tab, :near, cells_at([
    (-12, 10), (-9, 10), (-6, 10), (-3, 10), (0, 12), (3, 14), (6, 16),
  ]))
  expect_stalls(tab, :right, cells_at([(6, 20), (8, 23), (8, 26)]))
}

test "two bends of 45 degrees add up to a corner, which begins another row" {
  set_time_limit(120s)
  tab = open_with_brush("Stalls")
  draw_slowly_through(tab, cells_at([(-12, 10), (0, 10), (6, 16), (6, 28)]))
  expect caption(tab) == "11 stalls opened."
  expect_stalls(tab, :near, cells_at([
    (-12, 10), (-9, 10), (-6, 10), (-3, 10), (0, 10), (3, 13), (6, 16),
  ]))
  expect_stalls(tab, :left, [19, 22, 25, 28].map(row => cell(6, row)))
}
