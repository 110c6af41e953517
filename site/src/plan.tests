import test_tabs { css }
import ./eye { lines_of, open_market }
import ./hand { dab, open_with_brush }
import ./helpers { cell, crowd }
import ./perspective { cell_under }

with test_tabs

test "the plan shows a stall where it stands, and the way to its doorstep" {
  tab = open_with_brush("Stalls")
  dab(tab, cell(10, 18))
  expect tab.attribute(css(".pitch"), "x") == "8.75"
    and tab.attribute(css(".pitch"), "y") == "-19.25"
  expect (tab.attribute(css(".plan .ways"), "d") else "").contains("M10.0 -16.0L")

  expect tab.count(css(".guides .ways")) == 0
  tab.click("Show the ways in the picture")
  expect (tab.attribute(css(".guides .ways"), "d") else "").contains("M1110.0 658.3L")
}

test "the plan shows a person where they stand" {
  tab = open_with_brush("Walkers")
  dab(tab, cell(-7, 12))
  expect tab.count(css(".visitor[cx='-7'][cy='-12']")) == 1
}

test "the plan and the picture show every footprint and every route, cell for cell" {
  figures = crowd(1).figures
  tab = open_market(figures)
  tab.click("Show the ways in the picture")
  stalls = figures.count(figure => figure.kind == :stall)
  expect tab.count(css(".pitch")) == stalls and tab.count(css(".visitor")) == figures.size - stalls

  found = ways.routes(figures)
  expect found.size == 4 + stalls
  expect lines_of(tab.attribute(css(".guides .ways"), "d")).map(line => line.map(cell_under))
    == found
  expect lines_of(tab.attribute(css(".plan .ways"), "d"))
    == found.map(route => route.map(it => Point { x: F64(it.column), y: F64(-it.row) }))

  for entrance in entrances {
    expect tab.count(css(".plan .entrance[cx='{entrance.column}'][cy='{-entrance.row}']")) == 1
  }
}
