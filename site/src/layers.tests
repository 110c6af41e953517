import ./helpers { stall, walker }

test "someone beside a stall is drawn between its far end and its near end" {
  layers = back_to_front([walker(2, 5), stall(0, 5)])
  expect layers.map(layer => "{layer.figure.kind.name} {layer.row}")
    == ["stall 6", "stall 5", "walker 5", "stall 4"]
}

test "the order of painting makes no difference" (spots: Set<(u8, Bool)>) {
  var figures = List<Figure>()
  for (n, is_far) in spots {
    figures.push(walker(Int(n) % 16, Int(n) / 16 + (if is_far { 16 } else { 0 })))
  }

  expect back_to_front(figures) == back_to_front(figures.reversed())
}
