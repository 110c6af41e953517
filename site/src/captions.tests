// What the caption says of a stroke, as it's read back from the page.
import test_tabs { css }
import ./app
import ./eye { caption, tally }
import ./hand { dab, dab_with, open_page, open_with_brush }
import ./helpers { cell }

with test_tabs

test "each brush has its own words for a dab outside the square, which leaves nothing to undo" {
  set_time_limit(120s)
  outside = "That's outside the square. Paint on the sand between the walls."
  captions: List<(Text, Text)> = [
    ("Walkers", outside),
    ("Eraser", "There's nothing there to rub out. Aim for the feet."),
    ("Groups", outside),
    ("Sand", "There's no lane there to rub out."),
    ("Stalls", outside),
    ("Turn", "There's no stall there to turn. Aim for the mat."),
    ("Lane", outside),
  ]
  tab = open_page()
  for (brush, expected) in captions {
    dab_with(tab, brush, cell(0, 80))
    expect caption(tab) == expected and tab.is_disabled("Undo")
  }
}

test "a second walker finds no room on the same cell, and the eraser counts the first" {
  tab = open_with_brush("Walkers")
  for _ in 0..2 { dab(tab, cell(0, 10)) }
  expect caption(tab) == "There's no room there."
  dab_with(tab, "Eraser", cell(0, 10))
  expect caption(tab) == "Rubbed out 1 figure."
}

test "the caption and the tally count the people of a group" {
  tab = open_with_brush("Groups")
  dab(tab, cell(0, 10))
  people = tab.count(css(".talker"))
  expect 2 <= people <= 5 and caption(tab) == "{people} people stopped to chat."
  expect tally(tab) == "0 stalls · {people} visitors"
}

test "the caption says why a stroke painted nothing" {
  tab = open_with_brush("Stalls")
  dab(tab, cell(0, 10))
  dab(tab, cell(1, 10))
  expect caption(tab) == "There's no room there."
  dab(tab, cell(0, 1))
  expect caption(tab) == "Skipped 1 stall to leave a way through."
  dab(tab, cell(0, 80))
  expect caption(tab).contains("outside the square")
  expect tab.count(css(".stall[data-row='10']")) == 1 and tab.count(css(".stall")) == 3
}

test "the caption tells of a person who was skipped, and of an eraser that missed" {
  tab = open_with_brush("Walkers")
  dab(tab, cell(0, 0))
  expect caption(tab) == "Skipped 1 person to leave a way through."
  dab_with(tab, "Eraser", cell(0, 0))
  expect caption(tab) == "There's nothing there to rub out. Aim for the feet."
}
