// The Stalls brush lays a row along the trail, and another after each corner.
import ../ground { Cell, Side }
import ../market { Market, has_room }
import ./aisles
import ./newcomers { Newcomers, only_adds }
import ./row { Row }
import ./skips { Skips, is_skip }

pub type Stalls {
  pub readonly newcomers: Newcomers,
  pub readonly skips: Skips,
  pub readonly row: Row,
}

// Each stall that's new to the market faces its best side, as judged by the figures that came
// before its row. And whatever the scores say, none has turned from a lane, or else from the front
// of another row's stall, and none has turned from the last of its own row unless it saw a reason
// to.
pub spec fn faces_aisles(
  before: Stalls,
  after: Stalls,
  was: Market,
  now: Market,
  heading: Side,
) -> Bool {
  row = if after.row.start == before.row.start { before.row } else { Row(after.row.start) }
  others = was.figures[..max(was.figures.size - row.stalls.size, 0)]
  every i in was.figures.size..now.figures.size {
    figure = now.figures[i]
    kept_side = if i == was.figures.size {
      row.kept_side(heading) else before.newcomers.placed.last()?.facing
    } else {
      now.figures[i - 1].facing
    }

    if figure.kind == :stall {
      aisles.is_best_side(others, now.lanes, figure.cell, figure.facing, heading, kept_side)
        and not aisles.turns_from_a_lane(others, now.lanes, figure.cell, figure.facing, heading)
        and not aisles.turns_from_a_front(others, now.lanes, figure.cell, figure.facing, heading)
        and not aisles.turns_for_nothing(
          others, now.lanes, figure.cell, figure.facing, heading, kept_side,
        )
    }
  }
}

// The row goes on, each new figure is added to the end of it, and each faces an aisle.
spec fn extends_row(
  before: Stalls,
  after: Stalls,
  was: Market,
  now: Market,
  heading: Side,
) -> Bool {
  added = now.figures.size - was.figures.size
  only_adds(before.newcomers.placed, after.newcomers.placed, was, now)
    and faces_aisles(before, after, was, now, heading)
    and after.row.start == before.row.start
    and if added <= 0 {
      after.row == before.row
    } else {
      after.row.stalls.size == before.row.stalls.size + added
        and after.row.kept_side(heading) == now.figures[now.figures.size - 1].facing
    }
}

pub fn Stalls.new(start: Cell, seed: Int) -> Stalls {
  Stalls { newcomers: Newcomers(seed), skips: Skips.of_stalls(start), row: Row(start) }
}

// The trail now goes from `corner` to `to`, which may begin another row.
pub fn Stalls.bend(edit self, corner: Cell, to: Cell) {
  if not @row.ends_at(corner, to) { return }
  @row = Row(corner)
  @skips.begin_another_row()
}

pub fn Stalls.paint(edit self, edit market: Market, cells: [Cell], heading: Side) {
  claim extends_row(old self, self, old market, market, heading)

  @skips.paint_open_sand(cells, heading)
  for brush in cells {
    invariant extends_row(old self, self, old market, market, heading)

    @lay_stall(edit market, brush, heading)
  }
}

fn Stalls.lay_stall(edit self, edit market: Market, brush: Cell, heading: Side) {
  claim extends_row(old self, self, old market, market, heading)
  claim every stall in @newcomers.placed[old @newcomers.placed.size..] {
    aisles.is_across(stall.facing, heading)
  }

  // The row's stalls are the market's last figures. A stroke adds each at the end, brings shoppers
  // only when it lifts, and is finished or dropped before anything else can change the market.
  others = market.figures[..market.figures.size - @row.stalls.size]
  previous = @newcomers.placed.last()
  proposal = @row.propose(others, market.lanes, brush, heading, previous) else return
  stall = @newcomers.dress(proposal.stall)
  match proposal.snag {
    none => {
      outcome = @newcomers.offer(edit market, stall)
      if outcome == :placed { @row.add(stall, heading) }
      if is_skip(outcome) { @skips.count_stall(stall) }
    }
    some(:no_side_to_face) => if has_room(market.figures, stall) { @skips.count_stall(stall) }
    some(:crowds_the_row) => {}
  }
}

pub fn Stalls.finish(edit self, edit market: Market) {
  @skips.finish_row()
  @newcomers.bring_shoppers(edit market, @newcomers.placed.filter(figure => figure.kind == :stall))
}
