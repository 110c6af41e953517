// A Market is the figures and lanes that have been painted. Its claims are the rules of the square.
import ./figure { Figure }
import ./ground { Cell, entrances, main_gate }
import ./ways { can_walk }

pub type Outcome = placed | no_room | on_lane | blocks_way

pub type Market { pub readonly figures: List<Figure>, pub readonly lanes: Set<Cell> }
  claim all_fit(@figures)
  claim is_walkable(@figures)
  claim every cell in @lanes { cell.is_in_square() }
  claim every figure in @figures { keeps_off(@lanes, figure) }

// Every footprint is inside the square, and no two share a cell.
pub spec fn all_fit(figures: [Figure]) -> Bool {
  every later in 0..figures.size {
    is_inside(figures[later])
      and every earlier in 0..later { are_apart(figures[earlier], figures[later]) }
  }
}

pub spec fn is_inside(figure: Figure) -> Bool {
  every cell: Cell {
    if figure.covers(cell) { cell.is_in_square() }
  }
}

pub spec fn are_apart(a: Figure, b: Figure) -> Bool {
  every cell: Cell { not (a.covers(cell) and b.covers(cell)) }
}

pub spec fn fits_among(others: [Figure], figure: Figure) -> Bool {
  is_inside(figure) and every other in others { are_apart(other, figure) }
}

// No stall and no chatting person has a cell on a lane.
pub spec fn keeps_off(lanes: Set<Cell>, figure: Figure) -> Bool {
  every cell: Cell {
    if figure.kind is :stall | :talker and figure.covers(cell) { not lanes.has(cell) }
  }
}

// There's a walk from the main gate to each of the other entrances, and to the front of each stall.
pub spec fn is_walkable(figures: [Figure]) -> Bool {
  (every entrance in entrances { can_walk(figures, main_gate, entrance) })
    and every figure in figures {
      if figure.kind == :stall { can_walk(figures, main_gate, figure.doorstep()) }
    }
}

// Nobody is ever stood on, and nothing stands outside the walls.
pub proof fn no_cell_is_shared(market: Market, cell: Cell, a: Size, b: Size) {
  require a < market.figures.size and b < market.figures.size
  require market.figures[a].covers(cell) and market.figures[b].covers(cell)
  claim a == b and cell.is_in_square()
}

// Whoever comes in by one entrance can leave by any other.
pub proof fn entrances_are_joined(market: Market, from: Cell, to: Cell) {
  require entrances.has(from) and entrances.has(to)
  claim can_walk(market.figures, from, to)

  ways.walk_by_way_of(market.figures, from, main_gate, to)
}

// Whichever entrance a customer comes in by, no seller is out of their reach.
pub proof fn no_stall_is_cut_off(market: Market, entrance: Cell, stall: Figure) {
  require entrances.has(entrance) and market.figures.has(stall) and stall.kind == :stall
  claim can_walk(market.figures, entrance, stall.doorstep())

  ways.walk_by_way_of(market.figures, entrance, main_gate, stall.doorstep())
}

pub fn Market.new() -> Market { Market.of([]) else panic("the empty square isn't walkable") }

// Returns none if these figures and lanes would break a rule.
pub fn Market.of(figures: [Figure], lanes: Set<Cell> = Set()) -> Market? {
  claim (result is not none)
    == (all_fit(figures)
      and is_walkable(figures)
      and (every cell in lanes { cell.is_in_square() })
      and (every figure in figures { keeps_off(lanes, figure) }))
  claim if result is some(market) { market.figures == figures and market.lanes == lanes }

  for i, figure in figures {
    if not has_room(figures[..i], figure) { return none }
  }

  if not leaves_a_way(figures) or not lanes.all(cell => cell.is_in_square()) { return none }
  if figures.any(figure => blocks_a_lane(lanes, figure)) { return none }
  Market { figures, lanes }
}

pub fn Market.is_empty(self) -> Bool { @figures.is_empty() and @lanes.is_empty() }

pub fn has_room(others: [Figure], figure: Figure) -> Bool {
  claim result == fits_among(others, figure)

  figure.footprint().all(cell => cell.is_in_square())
    and not others.any(other => other.overlaps(figure))
}

fn blocks_a_lane(lanes: Set<Cell>, figure: Figure) -> Bool {
  claim result == not keeps_off(lanes, figure)

  figure.kind is :stall | :talker and figure.footprint().any(cell => lanes.has(cell))
}

fn leaves_a_way(figures: [Figure]) -> Bool {
  claim result == is_walkable(figures)

  reached = ways.explore(figures)
  entrances.all(entrance => reached.has(entrance))
    and figures.all(figure => figure.kind != :stall or reached.has(figure.doorstep()))
}

// A figure is skipped if it would break a rule, and for no other reason.
pub fn Market.place(edit self, figure: Figure) -> Outcome {
  spec fits = fits_among(old @figures, figure)
  claim (result == :no_room) == not fits
  claim (result == :placed)
    == (fits and keeps_off(@lanes, figure) and is_walkable(old @figures + [figure]))
  claim @figures == if result == :placed { old @figures + [figure] } else { old @figures }
  claim identical(@lanes, old @lanes)

  if not has_room(@figures, figure) { return :no_room }
  if blocks_a_lane(@lanes, figure) { return :on_lane }
  proposed = @figures + [figure]
  if not leaves_a_way(proposed) { return :blocks_way }
  @figures = proposed
  :placed
}

pub fn Market.remove(edit self, index: Size) {
  require index < @figures.size
  claim @figures == (old @figures)[..index] + (old @figures)[index + 1..]
  claim identical(@lanes, old @lanes)

  spec before = @figures
  _ = @figures.remove(index)
  proof ways.walks_stay_open(before, @figures)
}

fn Market.dismiss(edit self, leaving: [Figure]) {
  claim @figures == (old @figures).filter(figure => not leaving.has(figure))
  claim identical(@lanes, old @lanes)

  spec before = @figures
  for i in reverse 0..@figures.size {
    invariant @figures == before[..i] + before[i..].filter(figure => not leaving.has(figure))

    if leaving.has(@figures[i]) { @remove(i) }
  }
}

// A new lane on these cells takes each stall and chatting person on it, and those stalls' shoppers.
pub spec fn gives_way(figures: [Figure], cells: Set<Cell>, figure: Figure) -> Bool {
  not keeps_off(cells, figure)
    or any stall in figures { figure.shops_at(stall) and not keeps_off(cells, stall) }
}

// Returns how many stalls were cleared away.
pub fn Market.lay_lane(edit self, cells: Set<Cell>) -> Int {
  require every cell in cells { cell.is_in_square() }
  claim every cell: Cell {
    @lanes.has(cell) == ((old @lanes).has(cell) or cells.has(cell))
  }

  claim @figures == (old @figures).filter(figure => not gives_way(old @figures, cells, figure))

  // Whatever the rule says, no walker is lost, and no stall or talker who's clear of these cells.
  claim every figure in old @figures {
    if figure.kind == :walker
        or (figure.kind != :shopper and not figure.footprint().any(cell => cells.has(cell))) {
      @figures.has(figure)
    }
  }

  touched = @figures.filter(figure => blocks_a_lane(cells, figure))
  leaving = touched + @figures.filter(figure => touched.any(stall => figure.shops_at(stall)))
  prove every figure in @figures { leaving.has(figure) == gives_way(@figures, cells, figure) }
  @dismiss(leaving)
  @lanes.add_all(cells)
  touched.count(figure => figure.kind == :stall)
}

pub fn Market.rub_out_lane(edit self, cells: Set<Cell>) {
  claim every cell: Cell {
    @lanes.has(cell) == ((old @lanes).has(cell) and not cells.has(cell))
  }

  claim @figures == old @figures

  @lanes.remove_all(cells)
}

// A walk would lead to the back of this stall, once people had made way.
pub spec fn could_turn(figures: [Figure], stall: Figure) -> Bool {
  can_walk(
    figures.filter(it => not it.makes_way_for(stall)),
    main_gate,
    stall.turned_round().doorstep(),
  )
}

pub fn Market.turn_round(edit self, stall: Figure) -> Bool {
  require stall.kind == :stall and @figures.has(stall)
  claim result == could_turn(old @figures, stall)
  claim if not result { identical(self, old self) }
  claim if result {
    every figure: Figure {
      stays = (old @figures).has(figure) and figure != stall and not figure.makes_way_for(stall)
      @figures.has(figure) == (stays or figure == stall.turned_round())
    }
  }

  claim identical(@lanes, old @lanes) and @figures.size <= old @figures.size

  staying = @figures.filter(figure => not figure.makes_way_for(stall))
  if not ways.explore(staying).has(stall.turned_round().doorstep()) { return false }

  @dismiss(@figures.filter(figure => figure.makes_way_for(stall)))
  index = @figures.find(stall) else panic("a stall made way for itself")
  prove @figures == staying
  @figures[index] = stall.turned_round()
  proof ways.walks_go_by_cells(staying, @figures)
  true
}
