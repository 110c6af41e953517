// The square from above, as a sketcher might draw it in the margin.
import ./figure { Figure }
import ./ground { Cell, entrances, half_width, rows }
import ./shapes { Point, line, polygon }
import ./studio
import ./verges
import ./ways

pub var shows_ways = false
pub live routes = ways.routes(studio.sketch.figures)

fn from_above(cell: Cell) -> Point { Point { x: F64(cell.column), y: F64(-cell.row) } }

const outline: Text = polygon(wall(1.0) + wall(-1.0).reversed())

fn wall(side: F64) -> List<Point> {
  var corners = List<Point>()
  for row in 0..rows {
    x = side * (F64(half_width(row)) + 0.5)
    corners.extend([Point { x, y: 0.5 - F64(row) }, Point { x, y: -0.5 - F64(row) }])
  }

  corners
}

pub view Plan() {
  <section class="plan">
    <h2>"From above"</h2>
    <svg
      viewBox="-30 -43 60 45"
      role="img"
      aria-label="A plan of the square, with the ways from its four entrances to every stall"
    >
      <path class="square" d={outline}/>
      <Lanes cells={studio.sketch.lanes}/>
      <path class="ways" d={@routes.map(route => line(route.map(from_above))).join("")}/>
      for figure in studio.sketch.figures key (figure.cell.column, figure.cell.row) {
        <Footprint figure={figure}/>
      }
      for i, entrance in entrances key i {
        <circle class="entrance" cx={entrance.column} cy={-entrance.row} r="1.2"/>
      }
    </svg>
    <small>"Green ways join the four entrances to every stall."</small>
    <label>
      <input type="checkbox" role="switch" checked={edit @shows_ways}/>
      "Show the ways in the picture"
    </label>
  </section>
}

view Lanes(cells: Set<Cell>) {
  loops = verges.trace(cells).map(verge => verge.map(spot => Point { ..spot, y: -spot.y }))

  <path class="lanes" d={loops.map(polygon).join("")}/>
}

view Footprint(figure: Figure) {
  middle = from_above(figure.cell)

  if figure.kind == :stall {
    <rect class="pitch" x={middle.x - 1.25} y={middle.y - 1.25} width="2.5" height="2.5"/>
  } else {
    <circle class="visitor" cx={middle.x} cy={middle.y} r="0.45"/>
  }
}
