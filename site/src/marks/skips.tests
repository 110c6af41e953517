// A stroke never says that it skipped more than it could have placed on open sand, and a row that
// follows the grid leaves out none.
import random
import ../figure { Kind }
import ../helpers {
  Sway, block, cell, cells_at, market_of, paint, path_through, stalls_among, walker, whole_square,
  wobbled,
}
import ../market { Market }
import ../stroke { Mark }

// A stroke between these stays well inside the square.
type InnerColumn = Int where -10 <= it <= 10
type InnerRow = Int where 9 <= it <= 32
type InnerSpot = (InnerColumn, InnerRow)
type Corners = List<InnerSpot> where 1 <= it.size <= 5

// A group has up to five people, and just one of them faces right.
fn room_on_open_sand(mark: Mark, path: [Cell]) -> Int {
  var sand = Market()
  placed = paint(edit sand, mark, path).placed()
  if mark == :groups {
    5 * placed.count(it => it.facing == :right)
  } else {
    placed.count(it => it.kind == :stall)
  }
}

// It's all lane, but for a crowd or a patch of sand where the stroke begins.
fn paved_square(start: Cell, clearing: Int, is_crowded: Bool) -> Market {
  near = whole_square().filter(it => it.distance_to(start) < clearing)
  crowd = if is_crowded { near.map(it => walker(it.column, it.row)) } else { [] }
  market_of(crowd, lanes: whole_square().filter(it => it.distance_to(start) >= clearing))
}

type Clearing = Int where 0 <= it <= 4

test "wherever Groups wanders, it skips no more people than it would have had room for" (
  corners: Corners,
  clearing: Clearing,
  is_crowded: Bool,
) {
  path = path_through(corners.map(((column, row)) => cell(column, row)))
  var market = paved_square(path[0], clearing, is_crowded)
  expect paint(edit market, :groups, path).skipped().size <= room_on_open_sand(:groups, path)
}

test "a scribble that has room for one group counts one at most" {
  path = path_through(cells_at([(0, 20), (5, 20), (-5, 20), (0, 25), (0, 15)]))
  var market = paved_square(path[0], each(0, 3), true)
  expect 2 <= paint(edit market, :groups, path).skipped().size <= 5
}

test "a sweep of Groups across a lane counts one group at most" {
  var market = market_of([], lanes: block(cell(-2, 0), cell(2, 41)))
  sweep = paint(edit market, :groups, [cell(each(-12..=-7), 20), cell(12, 20)])
  expect sweep.skipped().size <= 5 and sweep.placed().size >= 4
}

test "a row along a lane skips no more stalls than it would have opened, however it wobbles" (
  from: InnerSpot,
  to: InnerSpot,
  sways: [Sway; 24],
) {
  line = path_through(cells_at([from, to]))
  aside = line[0].heading_to(line[line.size - 1]).across()[0]
  path = wobbled(line, aside, sways)
  var market = paved_square(path[0], 0, false)
  expect 1 <= paint(edit market, :stalls, path).skipped().size <= room_on_open_sand(:stalls, path)
}

test "a steep row whose wobble would have cost it a stall on open sand doesn't count that one" {
  columns = [2, 0, 1, 3, 2, 4, 5, 3, 5, 5]
  path = List.filled_by(10, i => cell(columns[i], 19 - i))
  var market = paved_square(path[0], 0, false)
  expect room_on_open_sand(:stalls, path) == 3
  expect paint(edit market, :stalls, path).skipped().size == 3
}

// Random wobbles are seldom wide enough to change a row's heading, so this tries all the widest.
test "no zigzag makes a steep row skip more stalls than it would have opened" {
  set_time_limit(120s)
  line = path_through(cells_at([(1, 19), (each(1..=5), 10)]))
  paved = paved_square(line[0], 0, false)
  for sways in 0..1 << line.size {
    path = List.filled_by(line.size, i => line[i].toward([Side.left, :right][(sways >> i) % 2]))
    var market = copy paved
    expect 1 <= paint(edit market, :stalls, path).skipped().size <= room_on_open_sand(:stalls, path)
  }
}

// Stalls stand at the counters on both sides of the line, and people and lanes come anywhere near.
fn obstacles_along(line: [Cell], aside: Side, seed: Int) -> Market {
  var rng = random.new(seed), market = Market()
  (hemming, clutter) = (rng.float(), rng.float() / 3.0)
  for spot in line {
    for side in [aside, aside.opposite()] {
      middle = spot.toward(side, steps: 3)
      if middle.is_in_square() and rng.chance(hemming) {
        _ = market.place(Figure { kind: :stall, cell: middle, facing: side })
      }
    }

    nearby = spot.toward(aside, steps: rng.below(7) - 3)
    if not nearby.is_in_square() or not rng.chance(clutter) { continue }
    if rng.chance(0.3) {
      _ = market.lay_lane(Set.of([nearby]))
    } else {
      _ = market.place(Figure {
        kind: Kind.all[rng.below(4)],
        cell: nearby,
        facing: Side.all[rng.below(4)],
      })
    }
  }

  market
}

// One for every three cells of the line where there was room, but no stall opened.
fn missing_stalls(line: [Cell], was: Market, opened: [Cell]) -> List<Cell> {
  var taken = Set.of(was.figures.flat_map(it => it.footprint())), missing = List<Cell>()
  for spot in line {
    mat = block(cell(spot.column - 1, spot.row - 1), cell(spot.column + 1, spot.row + 1))
    has_room = mat.all(it => it.is_in_square() and not taken.has(it))
    if opened.has(spot) {
      taken.add_all(Set.of(mat))
    } else if has_room and missing.all(it => it.distance_to(spot) >= 3) {
      missing.push(spot)
    }
  }

  missing
}

// These reach the walls and the gates, and go past them.
type AnyColumn = Int where -24 <= it <= 24
type AnyRow = Int where -1 <= it <= 42
type Length = Int where 0 <= it <= 24

test "whichever way a row runs, and whatever is in its way, it counts every stall that's missing" (
  column: AnyColumn,
  row: AnyRow,
  length: Length,
  is_one_move: Bool,
  seed: u16,
) {
  set_time_limit(120s)
  for heading in Side.all {
    line = List.filled_by(length + 1, i => cell(column, row).toward(heading, steps: i))
    was = obstacles_along(line, heading.across()[0], seed)
    var market = copy was
    stroke = paint(edit market, :stalls, if is_one_move { [line[0], line[length]] } else { line })
    opened = stalls_among(stroke.placed()).map(it => it.cell)
    expect stroke.skipped().map(it => it.cell) == missing_stalls(line, was, opened)
  }
}

test "at any slant, and whatever is in its way, a row skips no more than it would have opened" (
  from: InnerSpot,
  to: InnerSpot,
  sways: [Sway; 24],
  seed: u16,
) {
  set_time_limit(120s)
  line = path_through(cells_at([from, to]))
  aside = line[0].heading_to(line[line.size - 1]).across()[0]
  for path in [line, wobbled(line, aside, sways)] {
    var market = obstacles_along(line, aside, seed)
    expect paint(edit market, :stalls, path).skipped().size <= room_on_open_sand(:stalls, path)
  }
}

// A row between these may come close to a wall, but not to a gate.
type GateFreeColumn = Int where -16 <= it <= 16
type GateFreeRow = Int where 5 <= it <= 36

test "the open row that limits a stroke's skips is the one that opens in an empty square" (
  a: (GateFreeColumn, GateFreeRow),
  b: (GateFreeColumn, GateFreeRow),
  sways: [Sway; 32],
) {
  (from, to) = (cell(a.0, a.1), cell(b.0, b.1))
  (line, aside) = (from.line_to(to), from.heading_to(to).across()[0])
  var market = Market()
  stroke = paint(edit market, :stalls, [from] + wobbled(line, aside, sways) + [to])
  :stalls(work) = stroke.work else panic("that wasn't the Stalls brush")
  :row(open_row) = work.skips.open_sand else panic("the stroke began another row")
  expect open_row.stalls == stalls_among(market.figures)
}
