// When the Lane brush lifts, sellers who have their backs to a lane turn round to it.
import ./aisles { looks_onto_lane }
import ./figure { Figure }
import ./ground { Cell }
import ./market { Market, could_turn }

fn backs_onto_lane(lanes: Set<Cell>, figure: Figure) -> Bool {
  figure.kind == :stall
    and looks_onto_lane(lanes, figure.cell, figure.facing.opposite())
    and not looks_onto_lane(lanes, figure.cell, figure.facing)
}

// No seller who could turn has a lane behind and none in front.
pub spec fn is_settled(market: Market) -> Bool {
  every stall in market.figures {
    if backs_onto_lane(market.lanes, stall) { not could_turn(market.figures, stall) }
  }
}

// `now` is `was` with these stalls turned round, and without the people who made way for them.
spec fn differs_by(was: [Figure], now: [Figure], turned: [Figure]) -> Bool {
  every figure: Figure {
    stays = was.has(figure)
      and not turned.has(figure)
      and not turned.any(stall => figure.makes_way_for(stall))
    now.has(figure) == (stays or turned.has(figure.turned()))
  }
}

// Returns the stalls that turned, as they were before.
pub fn turn_sellers(edit market: Market) -> List<Figure> {
  claim is_settled(market)
  claim every stall in result {
    (old market.figures).has(stall) and backs_onto_lane(market.lanes, stall)
  }

  claim differs_by(old market.figures, market.figures, result)
  claim identical(market.lanes, old market.lanes)

  // Those who leave for one seller may open the way for another, who has been tried already.
  var turned = List<Figure>()
  loop {
    so_far = turned.size
    for stall in market.figures.filter(figure => backs_onto_lane(market.lanes, figure)) {
      if market.turn_round(stall) { turned.push(stall) }
    }

    if turned.size == so_far { return turned }
  }
}
