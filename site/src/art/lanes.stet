// The lanes, as trodden earth.
import ../ground { Cell, Side }
import ../light { Light }
import ../perspective { project }
import ../shapes { Point, polygon }
import ../verges

const sole: List<Point> = [
  Point { x: -0.2, y: 0.0 },
  Point { x: -0.1, y: -0.11 },
  Point { x: 0.1, y: -0.11 },
  Point { x: 0.2, y: 0.0 },
  Point { x: 0.1, y: 0.11 },
  Point { x: -0.1, y: 0.11 },
]

pub view Lanes(cells: Set<Cell>, light: Light) {
  <g class="lanes">
    <path class="earth" fill={light.earth} d={verges.trace(cells).map(on_ground).join("")}/>
    <path fill={light.rut} d={cells.filter_map(cell => footprints(cells, cell)).join("")}/>
  </g>
}

fn on_ground(outline: [Point]) -> Text { polygon(outline.map(spot => project(spot.x, spot.y))) }

// Two cells in five have a pair. Those at the edge have none, since the verge may cut across them.
fn footprints(cells: Set<Cell>, cell: Cell) -> Text? {
  if (cell.column + 2 * cell.row).floor_mod(5) is not 0 | 1 { return none }
  if not Side.all.all(side => cells.has(cell.toward(side))) { return none }
  stray = (cell.column * cell.column * 3 + cell.row * cell.row * 5 + cell.row) % 7 - 3
  middle = verges.spot_of(cell) + Point { x: F64(stray) * 0.12, y: 0.0 }
  stride = Point { x: if stray % 2 == 0 { 0.16 } else { -0.16 }, y: 0.2 }
  [middle - stride, middle + stride].map(foot => on_ground(sole.map(it => foot + it))).join("")
}
