import test_tabs { css }
import ../eye { lanes_in_picture, lanes_in_plan, markup_of, open_market }
import ../helpers { block, cell }
import ../light { Sky }

with test_tabs

test "the picture and the plan show just the cells that are lane" {
  set_time_limit(120s)
  lanes = block(cell(-1, 0), cell(1, 9)) + block(cell(-12, 10), cell(5, 12)) + [cell(20, 40)]
  tab = open_market([], lanes: lanes)
  expect lanes_in_picture(tab) == lanes and lanes_in_plan(tab) == lanes

  tab.click("Clear")
  expect lanes_in_picture(tab).is_empty() and lanes_in_plan(tab).is_empty()
}

// From 0 for black to 765 for white.
fn brightness(color: Str) -> Int {
  [1, 3, 5].sum(at => color[at..at + 2].parse_digits(16) else panic("that isn't a color"))
}

test "under each sky, a lane is much darker than the sand, and a shadow darkens it further" {
  tab = open_market([], lanes: [cell(0, 5)])
  for sky in Sky.all {
    tab.click(sky.label)
    earth = brightness(tab.attribute(css("#picture .earth"), "fill") else "")
    expect brightness(sky.light.shadow) + 100 < earth < brightness(sky.light.sand) - 80
  }
}

test "the mosque's terrace covers the end of a lane" {
  markup = markup_of(open_market([], lanes: [cell(0, 41)]))
  expect markup.cut_text(`class="lanes"`).1?.contains(`class="mosque"`) == true
}
