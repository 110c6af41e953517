// The edges of the lanes, as smooth loops on the ground, where x is a column and y is a row.
import ./ground { Cell, Side }
import ./shapes { Point }

// How far from a bend the edge may start to curve, in cells.
const rounding = 1.2

// A peg may slide this far, which stops short of the middle of a cell.
const slack = 0.35
const pulls = 12

// One side of a cell of lane, with no lane beyond it.
data Edge { cell: Cell, side: Side }

// A corner is convex if the lane comes to a point there.
data Corner { point: Point, is_convex: Bool }

// A point that the verge goes through. One that's on a step has the way that the step goes.
data Peg { point: Point, step: Point? = none }

// A loop goes counterclockwise round a lane, and the other way round an island of sand. So they can
// all be filled as one shape, which has no seams.
pub fn trace(lanes: Set<Cell>) -> List<List<Point>> {
  var loops = List<List<Point>>(), seen = Set<Edge>()
  for cell in lanes {
    // Every loop has some edge that's the near side of a cell.
    start = Edge { cell, side: :near }
    if lanes.has(cell.toward(:near)) or seen.has(start) { continue }
    loops.push(round_off(pull_taut(peg_out(follow(lanes, start, edit seen)))))
  }

  loops
}

// Cells that touch only at a corner are joined.
fn follow(lanes: Set<Cell>, start: Edge, edit seen: Set<Edge>) -> List<Corner> {
  var corners = List<Corner>(), edge = start
  while seen.add(edge) {
    onward = edge.side.counterclockwise()  // This way along the edge keeps the lane on the left.
    ahead = edge.cell.toward(onward)
    diagonal = ahead.toward(edge.side)
    point = (spot_of(edge.cell) + spot_of(diagonal)) * 0.5
    if lanes.has(diagonal) {
      corners.push(Corner { point, is_convex: false })
      edge = Edge { cell: diagonal, side: onward.opposite() }
    } else if lanes.has(ahead) {
      edge.cell = ahead
    } else {
      corners.push(Corner { point, is_convex: true })
      edge.side = onward
    }
  }

  corners
}

pub fn spot_of(cell: Cell) -> Point { Point { x: F64(cell.column), y: F64(cell.row) } }

// On the grid, a slant is a flight of steps. The verge goes through the middle of each instead.
fn peg_out(corners: [Corner]) -> List<Peg> {
  var pegs = List<Peg>()
  for i, corner in corners {
    (previous, next) = neighbors(corners, i)
    middle = (corner.point + next.point) * 0.5
    if is_step(corner, next) {
      pegs.push(Peg { point: middle, step: next.point - corner.point })
      continue
    }

    if not is_step(previous, corner) { pegs.push(Peg { point: corner.point }) }

    // A tip or a hollow has a peg too, or the steps on either side would flatten it.
    if corner.is_convex == next.is_convex { pegs.push(Peg { point: middle }) }
  }

  pegs
}

// Steps are seldom even, so the peg on each slides across it, into line with its neighbors.
fn pull_taut(pegs: [Peg]) -> List<Point> {
  var points = pegs.map(peg => peg.point)
  for _ in 0..pulls {
    for i, peg in pegs {
      step = peg.step else continue
      (previous, next) = neighbors(points, i)
      (across, line) = (Point { x: -step.y, y: step.x }, next - previous)
      slide = cross(line, previous - peg.point) / cross(line, across)
      points[i] = peg.point + across * slide.clamp(-slack, slack)
    }
  }

  points
}

fn cross(a: Point, b: Point) -> F64 { a.x * b.y - a.y * b.x }

// Whether the edge jogs aside by one cell between these corners, and then goes on as it was.
fn is_step(from: Corner, to: Corner) -> Bool {
  from.is_convex != to.is_convex and (to.point - from.point).length() == 1.0
}

// Puts a short curve in the place of each point.
fn round_off(points: [Point]) -> List<Point> {
  var curved = List<Point>()
  for i, point in points {
    (previous, next) = neighbors(points, i)
    (back, forth) = (reach(previous - point), reach(next - point))
    for t in [0.0, 0.25, 0.5, 0.75, 1.0] {
      curved.push(point + back * ((1.0 - t) * (1.0 - t)) + forth * (t * t))
    }
  }

  curved
}

// A curve takes up to half of the line to the next point, which leaves the rest for that point's.
fn reach(line: Point) -> Point { line * min(0.5, rounding / line.length()) }

// The items before and after this one, in a loop.
fn neighbors<T: Copy>(items: [T], index: Int) -> (T, T) {
  (items[(index - 1).floor_mod(items.size)], items[(index + 1) % items.size])
}
