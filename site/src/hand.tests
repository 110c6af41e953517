// A hand for the page tests, which paints on cells of the ground.
import test_tabs { BrowserTab, css, open_tab, wait }
import ./ground { Cell }
import ./helpers { cell, path_through }
import ./perspective
import ./shapes { Point }

pub fn open_page() -> BrowserTab {
  tab = open_tab("/")
  tab.resize(1440, 900)
  tab.set_frame_rate(4)  // Every frame of a wait has to run, and the page counts on none.
  tab
}

pub fn open_with_brush(brush: Str) -> BrowserTab {
  tab = open_page()
  tab.click(brush)
  tab
}

pub fn pixel_of(tab: BrowserTab, spot: Cell) -> Point {
  perspective.middle_of(spot) * (tab.bounding_box(css("#easel")).width / perspective.width)
}

pub fn point_to(tab: BrowserTab, spot: Cell) {
  pixel = pixel_of(tab, spot)
  tab.point_at(css("#easel"), pixel.x, pixel.y)
}

pub fn dab(tab: BrowserTab, spot: Cell) {
  point_to(tab, spot)
  tab.pointer_down()
  tab.pointer_up()
}

// Moves to each of these cells in turn, and leaves the pointer down.
pub fn drag_along(tab: BrowserTab, path: [Cell], time_per_move: Duration) {
  point_to(tab, path[0])
  tab.pointer_down()
  for spot in path[1..] {
    wait(time_per_move)
    point_to(tab, spot)
  }
}

// Leaves the pointer down.
pub fn drag(tab: BrowserTab, from: Cell, to: Cell, time_per_cell: Duration) {
  drag_along(tab, path_through([from, to]), time_per_cell)
}

pub fn flick(tab: BrowserTab, from: Cell, to: Cell) {
  drag(tab, from, to, 10ms)
  tab.pointer_up()
}

pub fn draw_slowly(tab: BrowserTab, from: Cell, to: Cell) { draw_slowly_through(tab, [from, to]) }

pub fn draw_slowly_through(tab: BrowserTab, corners: [Cell]) {
  drag_along(tab, path_through(corners), 200ms)
  tab.pointer_up()
}

pub fn dab_with(tab: BrowserTab, brush: Str, spot: Cell) {
  tab.click(brush)
  dab(tab, spot)
}

pub fn flick_with(tab: BrowserTab, brush: Str, from: Cell, to: Cell) {
  tab.click(brush)
  flick(tab, from, to)
}

// In cells: the pointer is held still, has slipped, or has gone far enough to show its pace.
pub const press_lengths: List<Int> = [0, 1, 5]

// Sets off to the right from (0, 10), and leaves the pointer down.
pub fn begin_press(tab: BrowserTab, length: Int) { drag(tab, cell(0, 10), cell(length, 10), 10ms) }

pub fn move_on_and_lift(tab: BrowserTab) {
  point_to(tab, cell(8, 10))
  tab.pointer_up()
}
