// The Turn brush, as it's read back from the page.
import test_tabs { BrowserTab, css, open_tab }
import ./app
import ./eye { caption, expect_stalls, look_at, markup_of, open_market, tally }
import ./figure { Figure }
import ./ground { Cell, Side }
import ./hand { dab, dab_with, drag, draw_slowly, flick, flick_with, open_page, open_with_brush }
import ./helpers { cell, shopper, stall, walker }

with test_tabs

const circle: List<Side> = [:left, :far, :right, :near]

fn in_row(row: Int, columns: [Int]) -> List<Cell> { columns.map(column => cell(column, row)) }

// Each heap of wares, as it's drawn, wherever it stands.
fn heaps(tab: BrowserTab) -> List<Text> {
  look_at(tab)
    .filter(it => it.name == :goods)
    .map(
      heap => heap.details.flat_map(tag => ["fill", "stroke", "d"].filter_map(it => tag.get(it)))
    )
    .map(parts => parts.join(" "))
    .sorted()
}

test "four dabs take a stall round, and bring back the very same picture" {
  set_time_limit(120s)
  tab = open_page()
  dab_with(tab, "Stalls", cell(0, 10))
  expect_stalls(tab, :near, [cell(0, 10)])
  (before, tally_before) = (markup_of(tab), tally(tab))
  for facing in circle {
    dab_with(tab, "Turn", cell(0, 10))
    expect_stalls(tab, facing, [cell(0, 10)])
    expect caption(tab) == "Turned 1 seller." and tally(tab) == tally_before
  }

  expect markup_of(tab) == before
}

test "a shopper goes round in the same clothes, the wares stay the same, and a walker stays put" {
  set_time_limit(120s)
  seller = Figure { ..stall(0, 10), look: 7 }
  tab = open_market([seller, Figure { ..shopper(-1, 8, :far), look: 5 }, walker(0, 6)])
  wares = heaps(tab)
  expect wares.size == 3 and wares[0] != wares[2]
  for i, person in [shopper(-2, 11, :right), shopper(1, 12, :near), shopper(2, 9, :left)] {
    dab_with(tab, "Turn", cell(0, 10))
    expected = open_market(
      [Figure { ..seller, facing: circle[i] }, Figure { ..person, look: 5 }, walker(0, 6)],
      browser: "expected {i}",
    )
    expect markup_of(tab) == markup_of(expected) and heaps(tab) == wares
  }
}

test "a stall in the middle of a row goes right round, and a stroke turns only where it began" {
  set_time_limit(120s)
  tab = open_page()
  flick_with(tab, "Stalls", cell(-6, 10), cell(6, 10))
  dab_with(tab, "Turn", cell(1, 11))
  expect_stalls(tab, :far, [cell(0, 10)])
  dab(tab, cell(1, 11))
  expect_stalls(tab, :near, in_row(10, [-6, -3, 0, 3, 6]))

  if each(true, false) {
    flick(tab, cell(-6, 10), cell(6, 10))
  } else {
    draw_slowly(tab, cell(-6, 10), cell(6, 10))
  }

  expect_stalls(tab, :left, [cell(-6, 10)])
  dab(tab, cell(6, 10))
  expect_stalls(tab, :far, [cell(6, 10)])
  expect_stalls(tab, :near, in_row(10, [-3, 0, 3]))
}

test "a stall passes over the side where the wall is" {
  set_time_limit(120s)
  tab = open_page()
  dab_with(tab, "Stalls", cell(8, 1))
  expect_stalls(tab, :far, [cell(8, 1)])
  for facing in [Side.right, :left] {
    dab_with(tab, "Turn", cell(8, 1))
    expect_stalls(tab, facing, [cell(8, 1)])
  }
}

test "a dab that turns nobody says why, and leaves nothing to undo" {
  set_time_limit(120s)
  tab = open_page()
  flick_with(tab, "Stalls", cell(5, 1), cell(11, 1))
  expect_stalls(tab, :far, in_row(1, [5, 8, 11]))
  dab_with(tab, "Turn", cell(8, 1))
  expect caption(tab) == "That stall has no other side to face."
  dab(tab, each(cell(8, 3), cell(0, 80)))
  expect caption(tab) == "There's no stall there to turn. Aim for the mat."
  tab.click("Undo")
  expect tab.count(css(".figure")) == 0 and tab.is_disabled("Undo")
}

test "a seller can be turned from a lane, until the next Lane stroke" {
  set_time_limit(120s)
  tab = open_page()
  flick_with(tab, "Lane", cell(0, 0), cell(0, 41))
  dab_with(tab, "Stalls", cell(4, 10))
  expect_stalls(tab, :near, [cell(4, 10)])
  for facing in circle[..3] {
    dab_with(tab, "Turn", cell(4, 10))
    expect_stalls(tab, facing, [cell(4, 10)])
  }

  dab_with(tab, "Lane", cell(0, 10))
  expect_stalls(tab, :left, [cell(4, 10)])
  expect caption(tab) == "Lane laid. Turned 1 seller."
}

test "the keys turn a stall, and the turn can be dropped, undone, redone and reloaded" {
  tab = open_tab("/")
  steps: List<(List<Text>, Side)> = [
    (["s", "enter"], :near),
    (["t", "space", "escape"], :near),
    (["enter"], :left),
    (["ctrl+z"], :near),
    (["ctrl+shift+z"], :left),
  ]
  for (keys, facing) in steps {
    for key in keys { tab.press_in(css("#easel"), key) }
    expect_stalls(tab, facing, [cell(0, 12)])
  }

  tab.reload()
  expect_stalls(tab, :left, [cell(0, 12)])
}

test "the turn waits for the brush to lift, and a stroke that only crosses a stall turns nobody" {
  set_time_limit(120s)
  tab = open_market([stall(0, 10)])
  flick_with(tab, "Turn", cell(-6, 10), cell(0, 10))
  expect caption(tab) == "There's no stall there to turn. Aim for the mat."
  drag(tab, cell(0, 10), cell(6, 10), 10ms)
  expect_stalls(tab, :near, [cell(0, 10)])
  tab.pointer_up()
  expect_stalls(tab, :left, [cell(0, 10)])
}

test "when two tabs turn one stall at once, the first to lift turns it, and both show that" {
  (here, there) = (open_tab("/"), open_tab("/"))
  for key in ["s", "enter", "t", "space"] { here.press_in(css("#easel"), key) }
  for key in ["t", "space", "space"] { there.press_in(css("#easel"), key) }
  for tab in [here, there] { expect_stalls(tab, :left, [cell(0, 12)]) }
  expect here.count(css(".tip.down")) == 0
}

test "a walker behind the middle stall of a row leaves it no other side, and isn't moved" {
  set_time_limit(120s)
  tab = open_with_brush("Stalls")
  draw_slowly(tab, cell(-3, 10), cell(3, 10))
  dab_with(tab, "Walkers", cell(0, 12))
  dab_with(tab, "Turn", cell(0, 10))
  expect caption(tab) == "That stall has no other side to face."
  expect_stalls(tab, :near, in_row(10, [-3, 0, 3]))
  expect tab.count(css(".walker")) == 1 and tab.count(css(".visitor[cx='0'][cy='-12']")) == 1
}
