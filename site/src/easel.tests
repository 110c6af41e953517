import test_tabs { BrowserTab, css, wait }
import ./eye { lanes_in_plan, open_market }
import ./figure { Figure }
import ./ground { Side }
import ./hand { drag_along, open_page, open_with_brush, pixel_of, point_to }
import ./helpers { block, cell, path_through, reach_of, saved_text, walker }

with test_tabs

test "a stroke stays what its first moments made it" {
  tab = open_page()
  (first, then, made, other) =
    each((200ms, 5ms, ".stall", ".walker"), (5ms, 400ms, ".walker", ".stall"))
  hand.drag(tab, cell(-9, 10), cell(-3, 10), first)
  so_far = tab.count(css(made))
  for column in -2..=6 {
    wait(then)
    point_to(tab, cell(column, 10))
  }

  tab.pointer_up()
  expect 0 < so_far < tab.count(css(made)) and tab.count(css(other)) == 0
}

test "a flick that's over before its pace is judged still sends walkers its way" {
  tab = open_page()
  hand.drag(tab, cell(0, 10), cell(-2, 10), 10ms)
  expect tab.count(css(".figure")) == 0
  tab.pointer_up()
  expect 0 < tab.count(css(".figure")) and tab.count(css(".figure:not(.walker.facing-left)")) == 0
}

test "a dab that slips into the next cell paints only where it landed" {
  tab = open_with_brush("Walkers")
  hand.drag(tab, cell(0, 40), cell(-1, 40), 10ms)
  tab.pointer_up()
  expect tab.count(css(".figure")) == 1 and tab.count(css(".walker.facing-right")) == 1
  expect tab.count(css(".visitor[cx='0'][cy='-40']")) == 1
}

test "on a phone, a finger paints the cell that's under it" {
  tab = open_page()
  tab.resize(360, 740)
  tab.click("Walkers")
  pixel = pixel_of(tab, cell(12, 30))
  tab.finger_down(css("#easel"), pixel.x, pixel.y)
  tab.finger_up()
  expect tab.count(css(".visitor[cx='12'][cy='-30']")) == 1
}

// On a phone, a stroke can cross a quarter of the square before its pace is judged.
fn erase_on_phone(figures: List<Figure>, path: [Cell]) -> BrowserTab {
  tab = open_market(figures)
  tab.resize(390, 800)
  tab.click("Eraser")
  drag_along(tab, path, 30ms)
  tab.pointer_up()
  tab
}

test "the eraser doesn't cut the first corner of a stroke" {
  tab = erase_on_phone([walker(0, 30), walker(4, 25)], [cell(0, 20), cell(0, 30), cell(8, 30)])
  expect tab.count(css(".visitor")) == 1 and tab.count(css(".visitor[cx='4']")) == 1
}

test "a stroke visits just the cells that the hand does, whenever its pace is judged" {
  set_time_limit(120s)
  (out, width) = (Side.all[each(0..4)], each(4, 12))
  start = cell(0, 20)
  turn = start.toward(out, steps: 6)
  path = [start, turn] + [turn, start].map(it => it.toward(out.across()[0], steps: width))
  visited = path_through(path)

  figures = List.filled_by(49, i => walker(i % 7 * 2 - 6, i / 7 * 2 + 14))
  spared = figures.filter(figure => visited.all(it => it.distance_to(figure.cell) > 1))
  expect erase_on_phone(figures, path).stored(:unsent, "market") == saved_text(spared)
}

test "a short flick sends walkers, though the hand rests before it lets go" {
  tab = open_page()
  hand.drag(tab, cell(0, 10), cell(4, 10), 10ms)
  wait(200ms)
  tab.pointer_up()
  expect tab.count(css(".stall")) == 0 and tab.count(css(".walker")) > 0
}

// Far from the sketcher, these go from a pixel or two to a few dozen.
const short_paths: List<List<Cell>> = [
  [Cell { column: 0, row: 36 }, Cell { column: 0, row: 37 }],
  [Cell { column: 0, row: 36 }, Cell { column: -1, row: 36 }, Cell { column: 0, row: 36 }],
  [Cell { column: 0, row: 33 }, Cell { column: 0, row: 39 }, Cell { column: 2, row: 39 }],
]

test "Lane, Sand and the eraser reach the same cells at any pace, and in any size of window" {
  set_time_limit(180s)
  (brush, width) = (each("Lane", "Sand", "Eraser"), each(390, 1440))
  field = block(cell(-3, 31), cell(4, 40))
  figures = if brush == "Eraser" { field.map(it => walker(it.column, it.row)) } else { [] }
  tab = open_market(figures, lanes: if brush == "Sand" { field } else { [] })
  tab.resize(width, 900)
  tab.set_frame_rate(4)
  tab.click(brush)
  for path in short_paths {
    visited = path_through(path)
    reach = reach_of(visited)
    missed = field.filter(it => not reach.has(it))
    for time_per_cell in [0ms, 10ms, 200ms] {
      drag_along(tab, visited, time_per_cell)
      tab.pointer_up()
      if brush == "Eraser" {
        expect tab.stored(:unsent, "market")
          == saved_text(figures.filter(it => missed.has(it.cell)))
      } else {
        expect lanes_in_plan(tab, among: field) == if brush == "Lane" { reach } else { missed }
      }

      tab.press("ctrl+z")
    }
  }
}
