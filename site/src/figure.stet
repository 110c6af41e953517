// A figure is anything that stands in the square, and its footprint is the cells that it takes up.
import json { Json }
import ./ground { Cell, Side }

pub type Kind = stall | shopper | walker | talker

// `cell` is the middle of the footprint. `look` seeds the figure's clothes and wares.
pub data Figure { kind: Kind, cell: Cell, facing: Side = :near, look: u16 = 0 }
  where cell.is_in_square()

pub Figure is Json

// How far the footprint spreads from its middle. A stall takes three cells by three.
pub fn Figure.spread(self) -> Int {
  if @kind == :stall { 1 } else { 0 }
}

pub fn Figure.covers(self, cell: Cell) -> Bool {
  // A person takes just their own cell, and a stall the three by three around its middle.
  claim if @kind != :stall { result == (cell == @cell) }
  claim if @kind == :stall {
    result == (-1 <= cell.column - @cell.column <= 1 and -1 <= cell.row - @cell.row <= 1)
  }

  @cell.column - @spread() <= cell.column <= @cell.column + @spread()
    and @cell.row - @spread() <= cell.row <= @cell.row + @spread()
}

pub fn Figure.footprint(self) -> List<Cell> {
  claim every cell: Cell { result.has(cell) == @covers(cell) }

  if @kind != :stall { return [@cell] }
  (near, far) = (@cell.toward(:near), @cell.toward(:far))
  [
    far.toward(:left), far, far.toward(:right),
    @cell.toward(:left), @cell, @cell.toward(:right),
    near.toward(:left), near, near.toward(:right),
  ]
}

pub fn Figure.overlaps(self, other: Figure) -> Bool {
  claim result == any cell: Cell { @covers(cell) and other.covers(cell) }

  // If two rectangles share any cell, they share this corner.
  corner = Cell {
    column: max(@cell.column - @spread(), other.cell.column - other.spread()),
    row: max(@cell.row - @spread(), other.cell.row - other.spread()),
  }

  @covers(corner) and other.covers(corner)
}

// The cell in front of a stall's counter, which its customers have to be able to reach.
pub fn Figure.doorstep(self) -> Cell {
  claim not @covers(result)
  claim (result.column - @cell.column, result.row - @cell.row) == match @facing {
    :near => (0, -2)
    :far => (0, 2)
    :left => (-2, 0)
    :right => (2, 0)
  }

  @cell.toward(@facing, steps: 2)
}

// A stall's own shoppers stand right at its counter, and face it.
pub fn Figure.shops_at(self, stall: Figure) -> Bool {
  claim result
    == (@kind == :shopper
      and stall.kind == :stall
      and @facing == stall.facing.opposite()
      and if stall.facing is :near | :far {
        @cell.row == stall.doorstep().row and -1 <= @cell.column - stall.cell.column <= 1
      } else {
        @cell.column == stall.doorstep().column and -1 <= @cell.row - stall.cell.row <= 1
      })

  @kind == :shopper
    and stall.kind == :stall
    and @facing == stall.facing.opposite()
    and not stall.covers(@cell)
    and stall.covers(@cell.toward(@facing))
}

// A half turn.
pub fn Figure.turned_round(self) -> Figure { Figure { ..self, facing: @facing.opposite() } }

// For a seller to turn round, their shoppers leave, and so does anyone on the new doorstep.
pub fn Figure.makes_way_for(self, stall: Figure) -> Bool {
  @shops_at(stall) or (@kind != :stall and @cell == stall.turned_round().doorstep())
}
