import ./eye { is_filled }
import ./helpers { block, cell, path_through, reach_of }

test "lanes that cross, lie side by side or touch at a corner have one edge between them" {
  other = each(
    block(cell(-9, 4), cell(9, 6)),
    block(cell(2, 3), cell(4, 20)),
    block(cell(2, 11), cell(4, 13)),
  )

  expect trace(Set.of(block(cell(-1, 0), cell(1, 10)) + other)).size == 1
}

test "an island of sand is left bare, and one cell of lane shows" {
  ring = block(cell(-1, 4), cell(1, 6)).filter(it => it != cell(0, 5))
  loops = trace(Set.of(ring + [cell(5, 5)]))
  expect loops.size == 3 and not is_filled(loops, Point { x: 0.0, y: 5.0 })
  expect is_filled(loops, Point { x: 5.0 + each(-0.4, 0.4), y: 5.0 + each(-0.4, 0.4) })
  expect trace(Set()).is_empty()
}

// Some edge of a staircase is at least 45 degrees off its slope.
test "at any slant, a straight lane's edges run within 15 degrees of its own way" {
  rise = each(1..=24)
  (across, deep) = each((24, rise), (-24, rise), (rise, 24), (-rise, 24))
  start = cell(if across < 0 { 12 } else { -12 }, 8)
  end = cell(start.column + across, start.row + deep)
  [verge] = trace(Set.of(reach_of(path_through([start, end])))) else panic("it's in pieces")

  (from, to) = (spot_of(start), spot_of(end))
  var measured = 0.0
  for i, point in verge {
    if min((point - from).length(), (point - to).length()) < 6.0 { continue }
    (stretch, way) = (verge[(i + 1) % verge.size] - point, to - from)
    sideways = (way.x * stretch.y - way.y * stretch.x).abs() / way.length()
    expect sideways <= 0.26 * stretch.length() + 0.001
    measured += stretch.length()
  }

  expect measured > 10.0
}

test "whatever the lanes, each cell's middle is on its own side of the edge, or very nearly" (
  rows: [u8; 8],
) {
  lanes = Set.of(block(cell(0, 0), cell(7, 7)).filter(it => (rows[it.row] >> it.column) & 1 == 1))
  loops = trace(lanes)
  nudges = [(0.0, 0.0), (0.1, 0.0), (-0.1, 0.0), (0.0, 0.1), (0.0, -0.1)]
  for spot in block(cell(-1, -1), cell(8, 8)) {
    expect nudges.any(
      ((x, y)) => is_filled(loops, spot_of(spot) + Point { x, y }) == lanes.has(spot)
    )
  }
}
