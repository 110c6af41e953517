// The Groups brush stands people in rings, to chat.
import ../figure { Figure }
import ../ground { Cell, Side }
import ../market { Market }
import ./newcomers { Newcomers, only_adds }
import ./skips { Skips, is_skip }

// In cells, from the middle of one group to the next, and from someone to the nearest of their
// group.
const spacing = 6
const earshot = 2

// Two people face each other, and up to three more may join the ring.
const ring: List<(Int, Int, Side, F64)> = [
  (-1, 0, :right, 1.0),
  (1, 0, :left, 1.0),
  (0, 1, :near, 0.9),
  (-1, 2, :near, 0.3),
  (1, -2, :far, 0.3),
]

pub type Groups {
  pub readonly newcomers: Newcomers,
  pub readonly skips: Skips,
  last_middle: Cell? = none,
}

pub fn Groups.new(seed: Int) -> Groups {
  Groups { newcomers: Newcomers(seed), skips: Skips.of_groups() }
}

// Whether one group may follow another, with their middles on these cells.
pub fn are_spaced(a: Cell, b: Cell) -> Bool { a.distance_to(b) >= spacing }

pub fn Groups.paint(edit self, edit market: Market, cells: [Cell], heading: Side) {
  claim only_adds(old @newcomers.placed, @newcomers.placed, old market, market)
  claim every figure in market.figures[old market.figures.size..] { figure.kind == :talker }

  @skips.paint_open_sand(cells, heading)
  for brush in cells { @gather(edit market, brush) }
}

fn Groups.gather(edit self, edit market: Market, middle: Cell) {
  claim only_adds(old @newcomers.placed, @newcomers.placed, old market, market)
  claim market.figures.size - old market.figures.size is 0 | 2..=5
  claim every figure in market.figures[old market.figures.size..] { figure.kind == :talker }

  if @last_middle is some(last) and not are_spaced(last, middle) { return }

  before = market
  first = @newcomers.placed.size
  var left_out = List<Figure>()
  for (across, deep, facing, chance) in ring {
    if not @newcomers.rng.chance(chance) { continue }
    cell = Cell { column: middle.column + across, row: middle.row + deep }
    gap = @newcomers.placed[first..].map(other => other.cell.distance_to(cell)).min()
    if gap is some(cells) and cells > earshot { continue }
    person = @newcomers.cast(:talker, cell, facing) else continue
    if is_skip(@newcomers.offer(edit market, person)) { left_out.push(person) }
  }

  @skips.count_group(middle, left_out)
  if @newcomers.placed.size - first >= 2 {
    @last_middle = middle
  } else {
    // Nobody is left chatting alone.
    market = before
    @newcomers.keep_first(first)
  }
}
