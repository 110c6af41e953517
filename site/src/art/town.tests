// The walls are drawn by hand, and have to agree with the square that the rules are about.
import test_tabs { open_tab }
import ../eye { measure }
import ../ground { half_width, left_gate, main_gate, right_gate, rows }
import ../perspective { cell_under, middle_of }
import ../shapes { Point }

test "the side walls run just outside the last cell of every row" {
  side = each(-1.0, 1.0)
  for row in 0..rows {
    expect 0.5 < side * edge(side, F64(row)) - F64(half_width(row)) < 2.0
  }
}

test "each gate is drawn where its entrance is, and the mosque is behind the last row"
    with test_tabs {
  tab = open_tab("/")
  posts = measure(tab, ".gatepost")
    .map(post => cell_under(Point { x: (post.left + post.right) / 2.0, y: post.bottom }))
  expect posts.size == 6 and not posts.any(post => post.is_in_square())
  for gate in [left_gate, right_gate] {
    beside = posts.filter(post => post.distance_to(gate) <= 4)
    expect beside.map(post => post.row > gate.row) == [true, false]
  }

  gap = middle_of(main_gate).x
  expect measure(tab, ".wall > *").all(piece => piece.right < gap or piece.left > gap)
  expect cell_under(Point { x: gap, y: measure(tab, ".mosque")[0].bottom }).row >= rows - 1
}
