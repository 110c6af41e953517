// A stroke never says that it skipped more than it could have placed on open sand.
import ./ground { Cell }
import ./helpers { block, cell, market_of, walker, whole_square }
import ./market { Market }
import ./stroke { Mark, paint }

type Column = Int where -10 <= it <= 10
type Depth = Int where 9 <= it <= 32
type Corners = List<(Column, Depth)> where 1 <= it.size <= 5

fn path_through(corners: [(Column, Depth)]) -> List<Cell> {
  var path: List<Cell> = [cell(corners[0].0, corners[0].1)]
  for (column, row) in corners { path.extend(path[path.size - 1].line_to(cell(column, row))) }
  path
}

// A group has up to five people, and just one of them faces right.
fn room_on_open_sand(mark: Mark, path: [Cell]) -> Int {
  var sand = Market()
  placed = paint(edit sand, mark, path).placed
  if mark == :groups {
    5 * placed.count(it => it.facing == :right)
  } else {
    placed.count(it => it.kind == :stall)
  }
}

// It's all lane, but for a crowd or a patch of sand where the stroke begins.
fn paved_square(start: Cell, clearing: Int, is_crowded: Bool) -> Market {
  near = whole_square().filter(it => it.distance_to(start) < clearing)
  crowd = if is_crowded { near.map(it => walker(it.column, it.row)) } else { [] }
  market_of(crowd, lanes: whole_square().filter(it => it.distance_to(start) >= clearing))
}

type Clearing = Int where 0 <= it <= 4

test "wherever Groups wanders, it skips no more people than it would have had room for" (
  corners: Corners,
  clearing: Clearing,
  is_crowded: Bool,
) {
  path = path_through(corners)
  var market = paved_square(path[0], clearing, is_crowded)
  expect paint(edit market, :groups, path).skipped.size <= room_on_open_sand(:groups, path)
}

test "a scribble that has room for one group counts one at most" {
  path = path_through([(0, 20), (5, 20), (-5, 20), (0, 25), (0, 15)])
  var market = paved_square(path[0], each(0, 3), true)
  expect 2 <= paint(edit market, :groups, path).skipped.size <= 5
}

test "a sweep of Groups across a lane counts one group at most" {
  var market = market_of([], lanes: block(cell(-2, 0), cell(2, 41)))
  sweep = paint(edit market, :groups, [cell(each(-12..=-7), 20), cell(12, 20)])
  expect sweep.skipped.size <= 5 and sweep.placed.size >= 4
}

type Sway = Int where -1 <= it <= 1

test "a row along a lane skips no more stalls than it would have opened, however it wobbles" (
  from: (Column, Depth),
  to: (Column, Depth),
  sways: [Sway; 24],
) {
  line = path_through([from, to])
  aside = line[0].heading_to(line[line.size - 1]).across()[0]
  path = List.filled_by(line.size, i => line[i].toward(aside, steps: sways[i]))
  var market = paved_square(path[0], 0, false)
  expect 1 <= paint(edit market, :stalls, path).skipped.size <= room_on_open_sand(:stalls, path)
}
