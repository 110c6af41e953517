// A stroke follows the brush's trail, and hands each new stretch of it to that brush's own file in
// marks/. Those only propose changes, and the market decides, so none can break the square's rules.
import ./figure { Figure }
import ./ground { Cell }
import ./market { Market }
import ./marks/eraser { Eraser }
import ./marks/groups { Groups }
import ./marks/lane { Lane }
import ./marks/newcomers { only_adds }
import ./marks/sand { Sand }
import ./marks/stalls { Stalls }
import ./marks/turn { Turn }
import ./marks/walkers { Walkers }
import ./trail { Trail }

pub type Mark = stalls | walkers | groups | eraser | lane | sand | turn

// What the brush has done so far, and what it needs in order to go on.
pub type Work =
  | stalls(Stalls)
  | walkers(Walkers)
  | groups(Groups)
  | eraser(Eraser)
  | lane(Lane)
  | sand(Sand)
  | turn(Turn)

pub type Stroke {
  pub readonly trail: Trail,
  pub readonly work: Work,
  // How many cells of the trail have been painted.
  painted: Size = 0,
  seed: Int,
}

// Stalls, Walkers and Groups only add figures. The eraser only takes figures, and Sand only lanes.
// Under the Lane brush, every lane stays. Turn changes nothing while it's down.
spec fn keeps_to_its_mark(before: Stroke, after: Stroke, was: Market, now: Market) -> Bool {
  after.mark() == before.mark() and match before.mark() {
    :stalls | :walkers | :groups => only_adds(before.placed(), after.placed(), was, now)
    :eraser => identical(now.lanes, was.lanes)
      and every figure in now.figures { was.figures.has(figure) }
    :lane => every cell in was.lanes { now.lanes.has(cell) }
    :sand => now.figures == was.figures and every cell in now.lanes { was.lanes.has(cell) }
    :turn => identical(now, was)
  }
}

// Each new stall faces its best side, and no other brush than Stalls opens one.
spec fn opens_stalls_well(before: Stroke, after: Stroke, was: Market, now: Market) -> Bool {
  if (before.work, after.work) is (:stalls(earlier), :stalls(later)) {
    stalls.faces_aisles(earlier, later, was, now, after.trail.heading())
  } else {
    every i in was.figures.size..now.figures.size { now.figures[i].kind != :stall }
  }
}

// Only a sweep may begin another row, so the rest claim that this stays the same.
spec fn row_start(stroke: Stroke) -> Cell? {
  if stroke.work is :stalls(work) { work.row.start } else { none }
}

pub fn Stroke.new(mark: Mark, start: Cell, seed: Int) -> Stroke {
  Stroke { trail: Trail(start), work: begin_work(mark, start, seed), seed }
}

fn begin_work(mark: Mark, start: Cell, seed: Int) -> Work {
  match mark {
    :stalls => :stalls(Stalls(start, seed))
    :walkers => :walkers(Walkers(seed))
    :groups => :groups(Groups(seed))
    :eraser => :eraser(Eraser())
    :lane => :lane(Lane(seed))
    :sand => :sand(Sand())
    :turn => :turn(:missed)
  }
}

pub fn Stroke.mark(self) -> Mark {
  match @work {
    :stalls(_) => :stalls
    :walkers(_) => :walkers
    :groups(_) => :groups
    :eraser(_) => :eraser
    :lane(_) => :lane
    :sand(_) => :sand
    :turn(_) => :turn
  }
}

// The figures that the stroke has added to the market, shoppers included.
pub fn Stroke.placed(self) -> [Figure] {
  match @work {
    :stalls(work) => work.newcomers.placed
    :walkers(work) => work.newcomers.placed
    :groups(work) => work.newcomers.placed
    :lane(work) => work.newcomers.placed
    :eraser(_) | :sand(_) | :turn(_) => []
  }
}

// The figures that there was room for, but that would have blocked a way or a lane.
pub fn Stroke.skipped(self) -> List<Figure> {
  match @work {
    :stalls(work) => work.skips.figures()
    :walkers(work) => work.skips.figures()
    :groups(work) => work.skips.figures()
    :eraser(_) | :lane(_) | :sand(_) | :turn(_) => []
  }
}

// A stroke begins before the pace of the hand is known, and that may decide what it paints.
pub fn Stroke.change_mark(edit self, mark: Mark) {
  require @painted == 0

  @work = begin_work(mark, @trail.start(), @seed)
}

// Stalls and walkers are turned by the stroke's heading, so the first of them wait until it's
// clear.
pub fn Stroke.sweep(edit self, edit market: Market, to: Cell) {
  claim keeps_to_its_mark(old self, self, old market, market)
  claim opens_stalls_well(old self, self, old market, market)

  if @trail.extend(to) is some(corner) and edit @work is :stalls(work) { work.bend(corner, to) }
  if @trail.has_clear_heading() or @mark() is not :stalls | :walkers {
    @paint_fresh_cells(edit market)
  }
}

fn Stroke.paint_fresh_cells(edit self, edit market: Market) {
  claim keeps_to_its_mark(old self, self, old market, market)
  claim opens_stalls_well(old self, self, old market, market)
    and row_start(self) == row_start(old self)
  claim if @mark() == :lane { market.figures.size <= old market.figures.size }

  (cells, heading) = (@trail.cells[@painted..], @trail.heading())
  match edit @work {
    :stalls(work) => work.paint(edit market, cells, heading)
    :walkers(work) => work.paint(edit market, cells, heading)
    :groups(work) => work.paint(edit market, cells, heading)
    :eraser(work) => work.paint(edit market, cells)
    :lane(work) => work.paint(edit market, cells)
    :sand(work) => work.paint(edit market, cells)
    :turn(_) => {}  // It waits for the brush to lift.
  }

  @painted = @trail.cells.size
}

pub fn Stroke.finish(edit self, edit market: Market) {
  claim if old @mark() == :turn {
    turn.only_turns(old market, market, old @trail.start())
  } else {
    keeps_to_its_mark(old self, self, old market, market)
  }

  claim opens_stalls_well(old self, self, old market, market)
    and row_start(self) == row_start(old self)
  claim if old @mark() == :lane { lane.is_settled(market) }

  @paint_fresh_cells(edit market)
  match edit @work {
    :stalls(work) => work.finish(edit market)
    :lane(work) => work.finish(edit market)
    :turn(outcome) => outcome = turn.turn_stall_at(edit market, @trail.start())
    :walkers(_) | :groups(_) | :eraser(_) | :sand(_) => {}
  }
}
