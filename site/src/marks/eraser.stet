// The eraser is three cells wide, and takes every figure that it touches.
import ../figure { Figure }
import ../ground { Cell }
import ../market { Market }

pub type Eraser { pub readonly erased: Int = 0 }

pub fn Eraser.new() -> Eraser { Eraser {} }

pub fn Eraser.paint(edit self, edit market: Market, cells: [Cell]) {
  claim every figure in market.figures { (old market.figures).has(figure) }
  claim identical(market.lanes, old market.lanes) and market.figures.size <= old market.figures.size

  for brush in cells { @erase(edit market, brush) }
}

fn Eraser.erase(edit self, edit market: Market, middle: Cell) {
  claim market.figures == (old market.figures).filter(figure => not is_touched(figure, middle))
  claim identical(market.lanes, old market.lanes)

  spec before = market.figures
  for i in reverse 0..market.figures.size {
    invariant market.figures
      == before[..i] + before[i..].filter(figure => not is_touched(figure, middle))

    if market.figures[i].cell.distance_to(middle) <= market.figures[i].spread() + 1 {
      market.remove(i)
      @erased += 1
    }
  }
}

spec fn is_touched(figure: Figure, middle: Cell) -> Bool {
  any cell in figure.footprint() {
    -1 <= cell.column - middle.column <= 1 and -1 <= cell.row - middle.row <= 1
  }
}
