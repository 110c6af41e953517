import test_tabs { css }
import ./hand { dab, open_page }
import ./helpers { cell }

with test_tabs

test "the plan shows a stall where it stands, and the way to its doorstep" {
  tab = open_page()
  tab.click("Stalls")
  dab(tab, cell(10, 18))
  expect tab.attribute(css(".pitch"), "x") == "8.75"
    and tab.attribute(css(".pitch"), "y") == "-19.25"
  expect (tab.attribute(css(".plan .ways"), "d") else "").contains("M10.0 -16.0L")

  expect tab.count(css(".guides .ways")) == 0
  tab.click("Show the ways in the picture")
  expect (tab.attribute(css(".guides .ways"), "d") else "").contains("M1110.0 658.3L")
}

test "the plan shows a person where they stand" {
  tab = open_page()
  tab.click("Walkers")
  dab(tab, cell(-7, 12))
  expect tab.count(css(".visitor[cx='-7'][cy='-12']")) == 1
}
