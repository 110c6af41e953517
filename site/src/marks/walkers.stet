// The Walkers brush sends a stream of people the way that the stroke goes.
import ../ground { Cell, Side }
import ../market { Market }
import ./newcomers { Newcomers, only_adds }
import ./skips { Skips, is_skip }

const density = 0.7

pub type Walkers { pub readonly newcomers: Newcomers, pub readonly skips: Skips }

pub fn Walkers.new(seed: Int) -> Walkers {
  Walkers { newcomers: Newcomers(seed), skips: Skips.of_walkers() }
}

pub fn Walkers.paint(edit self, edit market: Market, cells: [Cell], heading: Side) {
  claim only_adds(old @newcomers.placed, @newcomers.placed, old market, market)
  claim every figure in market.figures[old market.figures.size..] { figure.kind == :walker }

  for brush in cells { @send_walker(edit market, brush, heading) }
}

// The first walker is right under the brush, and the rest straggle to either side.
fn Walkers.send_walker(edit self, edit market: Market, brush: Cell, heading: Side) {
  is_first = @newcomers.placed.is_empty()
  if not is_first and not @newcomers.rng.chance(density) { return }
  steps = if is_first { 0 } else { @newcomers.rng.below(3) - 1 }
  cell = brush.toward(heading.across()[0], steps: steps)
  walker = @newcomers.cast(:walker, cell, heading) else return
  if is_skip(@newcomers.offer(edit market, walker)) { @skips.count_walker(walker) }
}
