// Counts what a stroke has skipped, for the caption and the outlines. The brush tries every cell
// that it passes, so two rules keep the count down:
// - Tries that couldn't both have stood count as one.
// - The stroke is painted on open sand too, and counts no more than it placed there.
import ../figure { Figure }
import ../ground { Cell, Side }
import ../market { Outcome, has_room }
import ./groups { are_spaced }
import ./row { Row }

// In cells, between the middles of two stalls. Side by side, they need a stall's width. One before
// the other, they also need a cell for each counter, since either might have faced the other.
const stall_width = 3
const stall_and_counters = stall_width + 2

// One try that the market refused. A group counts once, with those of its people who were left out.
type Skip = stall(Figure) | walker(Figure) | group(middle: Cell, people: List<Figure>)

// What the stroke would have placed so far, with no other figure, no lane and no gate to keep
// clear. It isn't known for walkers, who straggle by chance, or for a stroke of more than one row.
type OpenSand = row(Row) | groups(middles: List<Cell>) | unknown

pub type Skips { counted: List<Skip> = [], open_sand: OpenSand }

pub fn Skips.of_stalls(start: Cell) -> Skips { Skips { open_sand: :row(Row(start)) } }

pub fn Skips.of_walkers() -> Skips { Skips { open_sand: :unknown } }

pub fn Skips.of_groups() -> Skips { Skips { open_sand: :groups([]) } }

// A figure is skipped only if there was room for it.
pub fn is_skip(outcome: Outcome) -> Bool { outcome is :on_lane | :blocks_way }

pub fn Skips.figures(self) -> List<Figure> {
  @counted.flat_map(skip => match skip {
    :stall(figure) | :walker(figure) => [figure]
    :group(_, people) => people
  })
}

pub fn Skips.count_stall(edit self, stall: Figure) { @count(:stall(stall)) }

pub fn Skips.count_walker(edit self, walker: Figure) { @count(:walker(walker)) }

// Groups are held to open sand as they come, which leaves a later try free to count.
pub fn Skips.count_group(edit self, middle: Cell, take people: List<Figure>) {
  if people.is_empty() { return }
  @count(:group(middle, people))
  @hold_to_open_sand()
}

// A wobble can cost a row a stall even on open sand, and that one wasn't skipped. But it may only
// have put the stall off by a cell or two, so a row is held to open sand once the brush has lifted.
pub fn Skips.finish_row(edit self) { @hold_to_open_sand() }

pub fn Skips.begin_another_row(edit self) { @open_sand = :unknown }

fn Skips.count(edit self, take skip: Skip) {
  if @counted.all(other => could_both_stand(skip, other)) { @counted.push(skip) }
}

fn could_both_stand(first: Skip, second: Skip) -> Bool {
  match (first, second) {
    (:stall(a), :stall(b)) => not is_before_or_behind(a, b) and not is_before_or_behind(b, a)
    (:walker(a), :walker(b)) => a.cell != b.cell
    (:group(a, _), :group(b, _)) => are_spaced(a, b)
    else => panic("a stroke skipped two kinds of figure")
  }
}

// Whether `other` overlaps this stall, or would be at its counter if it faced either way.
fn is_before_or_behind(stall: Figure, other: Figure) -> Bool {
  across = (stall.cell.column - other.cell.column).abs()
  deep = (stall.cell.row - other.cell.row).abs()
  (aside, ahead) = if stall.facing is :near | :far { (across, deep) } else { (deep, across) }
  aside < stall_width and ahead < stall_and_counters
}

// Call this with each stretch of the trail, before it's painted in the market.
pub fn Skips.paint_open_sand(edit self, cells: [Cell], heading: Side) {
  for brush in cells {
    match edit @open_sand {
      :row(row) => {
        proposal = row.propose([], Set(), brush, heading, row.stalls.last()) else continue
        if proposal.snag is none and has_room(row.stalls, proposal.stall) {
          row.add(proposal.stall, heading)
        }
      }
      :groups(middles) => {
        if middles.last() is some(last) and not are_spaced(last, brush) { continue }
        middles.push(brush)
      }
      :unknown => {}
    }
  }
}

fn Skips.hold_to_open_sand(edit self) {
  match @open_sand {
    :row(row) => @counted.truncate(row.stalls.size)
    :groups(middles) => @counted.truncate(middles.size)
    :unknown => {}
  }
}
