import test_tabs { css, wait }
import ./eye { caption, tally }
import ./hand { dab, dab_with, draw_slowly, flick, open_page, open_with_brush, point_to }
import ./helpers { cell }

with test_tabs

test "the page opens on an empty square in front of the mosque" {
  tab = open_page()
  expect tab.texts(css("h1")) == ["Brush In Market Day"]
  expect tab.count(css("#picture .mosque")) == 1
  expect tab.count(css(".figure")) == 0
}

test "a dab makes a group, which stands where it was painted and is scaled by its distance" {
  tab = open_page()
  dab(tab, cell(11, 16))
  expect 2 <= tab.count(css(".talker")) <= 5
  expect tab.attribute(css(".talker.facing-right > g"), "transform")
    == "translate(1110.0 658.3) scale(0.775)"
}

test "a quick stroke sends walkers the way that it went" {
  tab = open_page()
  flick(tab, cell(6, 10), cell(-6, 10))
  expect tab.count(css(".walker.facing-left")) >= 5
  expect tab.count(css(".figure")) == tab.count(css(".walker.facing-left"))

  // Everyone is drawn facing right, so each of these has to be mirrored.
  expect tab.count(css(".walker > g > [transform^='scale(-']")) == tab.count(css(".walker"))
}

test "the right button doesn't paint" {
  tab = open_page()
  point_to(tab, cell(0, 10))
  tab.right_click(css("#easel"))
  expect tab.count(css(".figure")) == 0
}

test "a slow stroke lays a row of stalls, with their wares on the side of the aisle" {
  tab = open_page()
  draw_slowly(tab, cell(-6, 16), cell(6, 16))
  draw_slowly(tab, cell(-3, 9), cell(3, 9))
  expect tab.count(css(".stall.facing-near[data-row='16']")) == 5
  expect tab.count(css(".stall.facing-far[data-row='9']")) == 3
  expect [17, 16, 15, 10, 9, 8].map(row => tab.count(css("[data-row='{row}'] .goods")))
    == [0, 0, 15, 9, 0, 0]
}

test "nearer figures are drawn over farther ones, whichever were painted first" {
  tab = open_page()
  for row in each([8, 14], [14, 8]) { dab(tab, cell(0, row)) }
  expect tab.count(css("[data-row='14'] ~ [data-row='8']")) == 2
  expect tab.count(css("[data-row='8'] ~ [data-row='14']")) == 0
}

test "a chosen brush ignores the pace, and the captions count what it did" {
  tab = open_with_brush("Stalls")
  flick(tab, cell(-6, 10), cell(6, 10))
  expect caption(tab) == "5 stalls opened."

  dab_with(tab, "Walkers", cell(0, 20))
  expect caption(tab) == "1 walker set off."
  expect tally(tab) == "5 stalls · {tab.count(css(".shopper")) + 1} visitors"

  dab_with(tab, "Eraser", cell(1, 11))
  expect caption(tab) == "Rubbed out 2 figures."
  expect tab.count(css(".stall[data-row='10']")) == 3
}

test "the hints show while the square is empty and the brush goes by pace" {
  tab = open_with_brush("Eraser")
  expect tab.count(css(".hints")) == 0
  tab.click("By pace")
  expect tab.count(css(".hints")) == 1
  dab(tab, cell(0, 10))
  expect tab.count(css(".hints")) == 0
}

test "a skipped stall is outlined for a moment" {
  tab = open_with_brush("Stalls")
  dab(tab, cell(0, 1))
  expect tab.count(css(".skipped")) == 1
  wait(3s)
  expect tab.count(css(".skipped")) == 0
}

test "random clicks and keys don't break the page" {
  set_time_limit(120s)
  open_page().run_random_steps(40)
}

test "the page fits a phone, whichever way it's held" {
  tab = open_page()
  tab.resize(360, 740)
  expect not tab.overflows_horizontally(css("html"))
  tab.resize(740, 360)
  expect tab.bounding_box(css("#easel")).height < 360.0
}

test "every control shows, whatever the size of the window" {
  tab = open_page()
  controls = css("main button, main label")
  at_full_size = tab.texts(controls)
  expect at_full_size.size == 18
  tab.resize(each(320, 640, 900), each(360, 900))
  expect tab.texts(controls) == at_full_size
}
