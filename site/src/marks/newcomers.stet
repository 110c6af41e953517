// The figures that a stroke adds to the market, and the dice that it throws for them.
import random
import ../figure { Figure, Kind }
import ../ground { Cell, Side }
import ../market { Market, Outcome }

const shopper_chance = 0.7

pub type Newcomers { pub readonly placed: List<Figure> = [], pub rng: random.Rng }

pub fn Newcomers.new(seed: Int) -> Newcomers { Newcomers { rng: random.new(seed) } }

// The figures and lanes stay just as they were, and each new figure is listed. `before` and `after`
// are what the stroke had placed.
pub spec fn only_adds(before: [Figure], after: [Figure], was: Market, now: Market) -> Bool {
  after.starts_with(before)
    and now.figures == was.figures + after[before.size..]
    and identical(now.lanes, was.lanes)
}

// Makes a figure with a look of its own, unless the cell is outside the square.
pub fn Newcomers.cast(edit self, kind: Kind, cell: Cell, facing: Side) -> Figure? {
  if not cell.is_in_square() { return none }
  @dress(Figure { kind, cell, facing })
}

pub fn Newcomers.dress(edit self, figure: Figure) -> Figure {
  Figure { ..figure, look: u16.wrap(@rng.next()) }
}

pub fn Newcomers.offer(edit self, edit market: Market, figure: Figure) -> Outcome {
  outcome = market.place(figure)
  if outcome == :placed { @placed.push(figure) }
  outcome
}

// Shoppers come last, so that they never take the place of the row's next stall, or keep a seller
// from turning.
pub fn Newcomers.bring_shoppers(edit self, edit market: Market, stalls: [Figure]) {
  claim only_adds(old @placed, @placed, old market, market)
  claim every figure in @placed[old @placed.size..] { figure.kind == :shopper }

  for stall in stalls {
    if not @rng.chance(shopper_chance) { continue }
    spot = stall.doorstep().toward(stall.facing.across()[@rng.below(2)])
    shopper = @cast(:shopper, spot, stall.facing.opposite()) else continue
    _ = @offer(edit market, shopper)
  }
}

// Forgets all but the first `count`, once the market has been put back as it was before the rest.
pub fn Newcomers.keep_first(edit self, count: Size) { @placed.truncate(count) }
