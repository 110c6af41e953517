test "a thing twice as far away is half the size" {
  expect stand(0.0, 0.0) == "translate(800.0 935.1) scale(1.175)"
  expect scale_at(31.0) == 23.5
  expect project(10.0, 0.0).x == 1270.0 and project(10.0, 31.0).x == 1035.0
}

test "every cell of the square is in the picture, and is found again under its own middle" {
  for row in 0..ground.rows {
    for column in -ground.half_width(row)..=ground.half_width(row) {
      point = middle_of(Cell { column, row })
      expect 0.0 < point.x < width and 0.0 < point.y < height
      expect cell_under(point) == Cell { column, row }
    }
  }
}

test "the mosque and the sky aren't in the square" {
  expect not cell_under(Point { x: 800.0, y: each(460.0, 123.0, 122.0, 0.0, -5000.0) })
    .is_in_square()
}

test "each row is higher in the picture than the one before it, and smaller by its distance" {
  for row in 1..ground.rows {
    expect project(0.0, F64(row)).y < project(0.0, F64(row - 1)).y
    expect (scale_at(F64(row)) * F64(31 + row) - scale_at(0.0) * 31.0).abs() < 0.001
  }
}

test "a height shrinks with distance just as a width does" {
  row = each(0.0, 31.0)
  expect (project(3.0, row).y - project(3.0, row, up: 2.0).y - 2.0 * scale_at(row)).abs() < 0.001
}
