// Turns the brush's trail into figures. A stroke only proposes them, and the market decides, so
// nothing here can break the square's rules.
import ./marks/aisles
import ./figure { Figure }
import ./ground { Cell, Side, is_in_reach }
import ./market { Market, gives_way, has_room }
import ./marks/newcomers { Newcomers, only_adds }
import ./marks/row { Row }
import ./marks/skips { Skips, is_skip }
import ./marks/turn
import ./trail { Trail }
import ./marks/lane

const walker_density = 0.7
const group_spacing = 6
const earshot = 2

pub type Mark = stalls | walkers | groups | eraser | lane | sand | turn

pub type Stroke {
  pub readonly mark: Mark,
  pub readonly trail: Trail,
  newcomers: Newcomers,
  pub readonly skips: Skips,
  pub readonly erased: Int = 0,
  // How many cells have turned from sand to lane or back, and how many stalls a lane has taken.
  pub readonly resurfaced: Int = 0,
  pub readonly cleared: Int = 0,
  // The stalls that turned, as they now face.
  pub readonly turned: List<Figure> = [],
  // Whether Turn found a stall, but no other side for it to face.
  pub readonly is_stuck: Bool = false,
  // How many cells of the trail have been painted.
  painted: Size = 0,
  row: Row,
  last_group: Cell? = none,
}

// The eraser only takes figures, and Sand only lanes. Under the Lane brush, every lane stays. Turn
// changes nothing while it's down.
spec fn keeps_to_its_mark(before: Stroke, after: Stroke, was: Market, now: Market) -> Bool {
  after.mark == before.mark and match before.mark {
    :stalls | :walkers | :groups => only_adds(before.placed(), after.placed(), was, now)
    :eraser => identical(now.lanes, was.lanes)
      and every figure in now.figures { was.figures.has(figure) }
    :lane => every cell in was.lanes { now.lanes.has(cell) }
    :sand => now.figures == was.figures and every cell in now.lanes { was.lanes.has(cell) }
    :turn => identical(now, was)
  }
}

// Each stall that's new to the market faces its best side, as judged by the figures that came
// before its row. And whatever the scores say, none has turned from a lane, or else from the front
// of another row's stall, and none has turned from the last of its own row unless it saw a reason
// to.
spec fn faces_aisles(was: Market, now: Market, heading: Side, row: Row, previous: Figure?) -> Bool {
  others = was.figures[..max(was.figures.size - row.stalls.size, 0)]
  every i in was.figures.size..now.figures.size {
    figure = now.figures[i]
    kept_side = if i == was.figures.size {
      row.kept_side(heading) else previous?.facing
    } else {
      now.figures[i - 1].facing
    }

    if figure.kind == :stall {
      aisles.is_best_side(others, now.lanes, figure.cell, figure.facing, heading, kept_side)
        and not aisles.turns_from_a_lane(others, now.lanes, figure.cell, figure.facing, heading)
        and not aisles.turns_from_a_front(others, now.lanes, figure.cell, figure.facing, heading)
        and not aisles.turns_for_nothing(
          others, now.lanes, figure.cell, figure.facing, heading, kept_side,
        )
    }
  }
}

// Stalls adds each new figure to the end of its row, and no other brush opens a stall.
spec fn extends_row(
  before: Stroke,
  after: Stroke,
  was: Market,
  now: Market,
  heading: Side,
) -> Bool {
  added = now.figures.size - was.figures.size
  if before.mark != :stalls {
    every i in was.figures.size..now.figures.size { now.figures[i].kind != :stall }
  } else if added <= 0 {
    after.row == before.row
  } else {
    after.row.stalls.size == before.row.stalls.size + added
      and after.row.kept_side(heading) == now.figures[now.figures.size - 1].facing
  }
}

pub fn Stroke.new(mark: Mark, start: Cell, seed: Int) -> Stroke {
  Stroke {
    mark,
    trail: Trail(start),
    skips: no_skips(mark, start),
    row: Row(start),
    newcomers: Newcomers(seed),
  }
}

fn no_skips(mark: Mark, start: Cell) -> Skips {
  match mark {
    :stalls => Skips.of_stalls(start)
    :groups => Skips.of_groups()
    else => Skips.of_walkers()
  }
}

pub fn Stroke.placed(self) -> [Figure] { @newcomers.placed }

// The figures that there was room for, but that would have blocked a way or a lane.
pub fn Stroke.skipped(self) -> List<Figure> { @skips.figures() }

// A stroke begins before the pace of the hand is known, and that may decide what it paints.
pub fn Stroke.change_mark(edit self, mark: Mark) {
  require @painted == 0

  @mark = mark
  @skips = no_skips(mark, @trail.start())
}

// Paints each cell on the way, however far the pointer has jumped. Stalls and walkers are turned by
// the stroke's heading, so the first of them wait until that's clear.
pub fn Stroke.sweep(edit self, edit market: Market, to: Cell) {
  claim keeps_to_its_mark(old self, self, old market, market)
  claim faces_aisles(old market, market, @trail.heading(), old @row, old @newcomers.placed.last())
    or (@row.start != old @row.start
      and faces_aisles(
        old market,
        market,
        @trail.heading(),
        Row(@row.start),
        old @newcomers.placed.last(),
      ))

  if @trail.extend(to) is some(corner) and @mark == :stalls and @row.ends_at(corner, to) {
    @row = Row(corner)
    @skips.begin_another_row()
  }

  if @trail.has_clear_heading() or @mark is not :stalls | :walkers {
    @paint_fresh_cells(edit market)
  }
}

fn Stroke.paint_fresh_cells(edit self, edit market: Market) {
  claim keeps_to_its_mark(old self, self, old market, market)
  claim faces_aisles(old market, market, @trail.heading(), old @row, old @newcomers.placed.last())
  claim if @mark == :lane { market.figures.size <= old market.figures.size }

  heading = @trail.heading()
  @skips.paint_open_sand(@trail.cells[@painted..], heading)
  for i in @painted..@trail.cells.size {
    invariant keeps_to_its_mark(old self, self, old market, market)
    invariant extends_row(old self, self, old market, market, heading)
    invariant faces_aisles(old market, market, heading, old @row, old @newcomers.placed.last())
    invariant if @mark is :eraser | :lane | :sand { market.figures.size <= old market.figures.size }

    @paint(edit market, @trail.cells[i], heading)
  }

  @painted = @trail.cells.size
}

pub fn Stroke.finish(edit self, edit market: Market) {
  claim if old @mark == :turn {
    turn.only_turns(old market, market, (old @trail).start())
  } else {
    keeps_to_its_mark(old self, self, old market, market)
  }

  claim faces_aisles(old market, market, @trail.heading(), old @row, old @newcomers.placed.last())
  claim if old @mark == :lane { lane.is_settled(market) }

  start = @trail.start()
  @paint_fresh_cells(edit market)
  if @mark == :stalls {
    @skips.finish_row()
    @newcomers.bring_shoppers(
      edit market,
      @newcomers.placed.filter(figure => figure.kind == :stall),
    )
  } else if @mark == :lane {
    turned = lane.turn_sellers_round(edit market)
    spec settled = market
    @newcomers.bring_shoppers(edit market, turned)
    proof lane.newcomers_free_nobody(settled, market)
    @turned = turned
  } else if @mark == :turn {
    @turn_stall(edit market, start)
  }
}

fn Stroke.turn_stall(edit self, edit market: Market, cell: Cell) {
  claim turn.only_turns(old market, market, cell)

  stall = aisles.stall_at(market.figures, cell) else return
  if turn.turn_clockwise(edit market, stall) is some(turned) {
    @turned = [turned]
  } else {
    @is_stuck = true
  }
}

fn Stroke.paint(edit self, edit market: Market, cell: Cell, heading: Side) {
  claim keeps_to_its_mark(old self, self, old market, market)
  claim extends_row(old self, self, old market, market, heading)
  claim faces_aisles(old market, market, heading, old @row, old @newcomers.placed.last())

  match @mark {
    :stalls => @lay_stall(edit market, cell, heading)
    :walkers => @send_walker(edit market, cell, heading)
    :groups => @gather(edit market, cell)
    :eraser => @erase(edit market, cell)
    :lane => @lay_lane(edit market, cell)
    :sand => @rub_out_lane(edit market, cell)
    :turn => {}  // It waits for the brush to lift.
  }
}

fn Stroke.lay_stall(edit self, edit market: Market, brush: Cell, heading: Side) {
  require @mark == :stalls
  claim only_adds(old @newcomers.placed, @newcomers.placed, old market, market)
  claim every stall in @newcomers.placed[old @newcomers.placed.size..] {
    aisles.is_across(stall.facing, heading)
  }

  claim extends_row(old self, self, old market, market, heading)
  claim faces_aisles(old market, market, heading, old @row, old @newcomers.placed.last())

  // The row's stalls are the market's last figures. A stroke adds each at the end, brings shoppers
  // only when it lifts, and is finished or dropped before anything else can change the market.
  others = market.figures[..market.figures.size - @row.stalls.size]
  proposal =
    @row.propose(others, market.lanes, brush, heading, @newcomers.placed.last()) else return
  stall = @newcomers.dress(proposal.stall)
  match proposal.snag {
    none => {
      outcome = @newcomers.offer(edit market, stall)
      if outcome == :placed { @row.add(stall, heading) }
      if is_skip(outcome) { @skips.count_stall(stall) }
    }
    some(:no_side_to_face) => if has_room(market.figures, stall) { @skips.count_stall(stall) }
    some(:crowds_the_row) => {}
  }
}

// The first walker is right under the brush, and the rest straggle to either side.
fn Stroke.send_walker(edit self, edit market: Market, brush: Cell, heading: Side) {
  is_first = @newcomers.placed.is_empty()
  if not is_first and not @newcomers.rng.chance(walker_density) { return }
  cell =
    brush.toward(heading.across()[0], steps: if is_first { 0 } else { @newcomers.rng.below(3) - 1 })
  walker = @newcomers.cast(:walker, cell, heading) else return
  if is_skip(@newcomers.offer(edit market, walker)) { @skips.count_walker(walker) }
}

// Two people face each other, and up to three more may join the ring.
const ring: List<(Int, Int, Side, F64)> = [
  (-1, 0, :right, 1.0),
  (1, 0, :left, 1.0),
  (0, 1, :near, 0.9),
  (-1, 2, :near, 0.3),
  (1, -2, :far, 0.3),
]

fn Stroke.gather(edit self, edit market: Market, middle: Cell) {
  claim only_adds(old @newcomers.placed, @newcomers.placed, old market, market)
  claim @newcomers.placed.size == old @newcomers.placed.size
    or 2 <= @newcomers.placed.size - old @newcomers.placed.size <= 5

  if @last_group is some(last) and not are_spaced(last, middle) { return }

  before = market
  first = @newcomers.placed.size
  var left_out = List<Figure>()
  for (across, deep, facing, chance) in ring {
    if not @newcomers.rng.chance(chance) { continue }
    cell = Cell { column: middle.column + across, row: middle.row + deep }
    gap = @newcomers.placed[first..].map(other => other.cell.distance_to(cell)).min()
    if gap is some(cells) and cells > earshot { continue }
    person = @newcomers.cast(:talker, cell, facing) else continue
    if is_skip(@newcomers.offer(edit market, person)) { left_out.push(person) }
  }

  @skips.count_group(middle, left_out)
  if @newcomers.placed.size - first >= 2 {
    @last_group = middle
  } else {
    // Nobody is left chatting alone.
    market = before
    @newcomers.keep_first(first)
  }
}

// Whether two groups of one stroke may stand with their middles on these cells.
pub fn are_spaced(a: Cell, b: Cell) -> Bool { a.distance_to(b) >= group_spacing }

// The eraser is three cells wide, and takes every figure that it touches.
fn Stroke.erase(edit self, edit market: Market, middle: Cell) {
  claim market.figures == (old market.figures).filter(figure => not is_touched(figure, middle))
  claim identical(market.lanes, old market.lanes)

  spec before = market.figures
  for i in reverse 0..market.figures.size {
    invariant market.figures
      == before[..i] + before[i..].filter(figure => not is_touched(figure, middle))

    if market.figures[i].cell.distance_to(middle) <= market.figures[i].spread() + 1 {
      market.remove(i)
      @erased += 1
    }
  }
}

spec fn is_touched(figure: Figure, middle: Cell) -> Bool {
  any cell in figure.footprint() {
    -1 <= cell.column - middle.column <= 1 and -1 <= cell.row - middle.row <= 1
  }
}

fn Stroke.lay_lane(edit self, edit market: Market, middle: Cell) {
  claim every cell: Cell {
    market.lanes.has(cell) == ((old market.lanes).has(cell) or is_in_reach(cell, middle))
  }

  claim market.figures == (old market.figures).filter(
    figure => not gives_way(old market.figures, middle.surroundings(), figure)
  )

  cells = middle.surroundings()
  @resurfaced += cells.count(cell => not market.lanes.has(cell))
  @cleared += market.lay_lane(cells)
}

fn Stroke.rub_out_lane(edit self, edit market: Market, middle: Cell) {
  claim every cell: Cell {
    market.lanes.has(cell) == ((old market.lanes).has(cell) and not is_in_reach(cell, middle))
  }

  cells = middle.surroundings()
  @resurfaced += cells.count(cell => market.lanes.has(cell))
  market.rub_out_lane(cells)
}
