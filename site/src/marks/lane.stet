// The Lane brush lays lane, and clears away whatever can't stand on one. When it lifts, sellers who
// have their backs to a lane turn round to it.
import ../figure { Figure }
import ../ground { Cell, is_in_reach }
import ../market { Market, could_turn, gives_way }
import ../ways
import ./aisles { looks_onto_lane }
import ./newcomers { Newcomers }

pub type Lane {
  pub readonly new_cells: Int = 0,
  pub readonly stalls_cleared: Int = 0,
  pub readonly sellers_turned: Int = 0,
  // The shoppers who come to the turned stalls.
  pub readonly newcomers: Newcomers,
}

pub fn Lane.new(seed: Int) -> Lane { Lane { newcomers: Newcomers(seed) } }

pub fn Lane.paint(edit self, edit market: Market, cells: [Cell]) {
  claim every cell in old market.lanes { market.lanes.has(cell) }
  claim market.figures.size <= old market.figures.size

  for brush in cells { @lay_lane(edit market, brush) }
}

fn Lane.lay_lane(edit self, edit market: Market, middle: Cell) {
  claim every cell: Cell {
    market.lanes.has(cell) == ((old market.lanes).has(cell) or is_in_reach(cell, middle))
  }

  claim market.figures == (old market.figures).filter(
    figure => not gives_way(old market.figures, middle.surroundings(), figure)
  )

  cells = middle.surroundings()
  @new_cells += cells.count(cell => not market.lanes.has(cell))
  @stalls_cleared += market.lay_lane(cells)
}

pub fn Lane.finish(edit self, edit market: Market) {
  claim is_settled(market) and identical(market.lanes, old market.lanes)

  turned = turn_sellers_round(edit market)
  @sellers_turned = turned.size
  spec settled = market
  @newcomers.bring_shoppers(edit market, turned)
  proof newcomers_free_nobody(settled, market)
}

fn backs_onto_lane(lanes: Set<Cell>, figure: Figure) -> Bool {
  figure.kind == :stall
    and looks_onto_lane(lanes, figure.cell, figure.facing.opposite())
    and not looks_onto_lane(lanes, figure.cell, figure.facing)
}

// No seller who could turn has a lane behind and none in front.
pub spec fn is_settled(market: Market) -> Bool {
  every stall in market.figures {
    if backs_onto_lane(market.lanes, stall) { not could_turn(market.figures, stall) }
  }
}

// More people never open a way.
pub proof fn newcomers_free_nobody(was: Market, now: Market) {
  require identical(was.lanes, now.lanes)
    and every figure in was.figures { now.figures.has(figure) }
  require every figure in now.figures { figure.kind != :stall or was.figures.has(figure) }
  claim if is_settled(was) { is_settled(now) }

  prove every stall in now.figures {
    if could_turn(now.figures, stall) { could_turn(was.figures, stall) }
  } by {
    ways.walks_stay_open(
      now.figures.filter(it => not it.makes_way_for(stall)),
      was.figures.filter(it => not it.makes_way_for(stall)),
    )
  }
}

// `now` is `was` with some stalls turned round, and without the people who made way for them.
// `turned` has those stalls as they now face.
spec fn differs_by(was: [Figure], now: [Figure], turned: [Figure]) -> Bool {
  every figure: Figure {
    stays = was.has(figure)
      and not turned.has(figure.turned_round())
      and not turned.any(stall => figure.makes_way_for(stall.turned_round()))
    now.has(figure) == (stays or turned.has(figure))
  }
}

// Each of these stalls, as it now faces, used to have its back to a lane.
spec fn all_had_cause(was: Market, turned: [Figure]) -> Bool {
  every stall in turned {
    was.figures.has(stall.turned_round()) and backs_onto_lane(was.lanes, stall.turned_round())
  }
}

// Returns the stalls that turned, as they now face.
fn turn_sellers_round(edit market: Market) -> List<Figure> {
  claim is_settled(market)
  claim all_had_cause(old market, result)
  claim differs_by(old market.figures, market.figures, result)
  claim identical(market.lanes, old market.lanes) and market.figures.size <= old market.figures.size

  // Whatever the rule says, no stall is lost, and no seller is turned away from a lane.
  claim every stall in old market.figures {
    if stall.kind == :stall {
      market.figures.has(stall)
        or (market.figures.has(stall.turned_round())
          and not looks_onto_lane(market.lanes, stall.cell, stall.facing))
    }
  }

  // Those who leave for one seller may open the way for another, who has been tried already.
  var turned = List<Figure>()
  loop {
    invariant identical(market.lanes, old market.lanes)
    invariant all_had_cause(old market, turned)
    invariant differs_by(old market.figures, market.figures, turned)

    so_far = turned.size
    waiting = market.figures.filter(figure => backs_onto_lane(market.lanes, figure))
    spec before = market
    prove every stall in waiting { (old market.figures).has(stall) }
    for tried, stall in waiting {
      invariant identical(market.lanes, old market.lanes)
      invariant all_had_cause(old market, turned)
      invariant differs_by(old market.figures, market.figures, turned)
      invariant turned.size >= so_far
      invariant if turned.size == so_far {
        identical(market, before)
          and every other in waiting[..tried] { not could_turn(before.figures, other) }
      }

      if market.turn_round(stall) { turned.push(stall.turned_round()) }
    }

    if turned.size == so_far { return turned }
  }
}
