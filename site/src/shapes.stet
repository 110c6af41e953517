// Points of the picture, and the outlines of simple shapes as SVG path data. Outlines can be joined
// with `+`, so that many shapes of one color take a single element.

// y points down the picture.
pub data Point { x: F64, y: F64 }
pub Point is vector

pub fn Point.length(self) -> F64 { (@x * @x + @y * @y).sqrt() }

pub fn Point.pair(self) -> Text { "{@x.to_fixed(1)} {@y.to_fixed(1)}" }

pub fn line(points: [Point]) -> Text {
  if points.is_empty() { return "" }
  "M" + points.map(point => point.pair()).join("L")
}

pub fn polygon(corners: [Point]) -> Text { line(corners) + "Z" }

pub fn box(left: F64, top: F64, width: F64, height: F64) -> Text {
  corner = Point { x: left, y: top }
  "M{corner.pair()}h{width.to_fixed(1)}v{height.to_fixed(1)}h{(-width).to_fixed(1)}Z"
}

// A pillar of mud that narrows to a blunt point. `x` is its middle.
pub fn pinnacle(x: F64, top: F64, bottom: F64, width: F64) -> Text {
  half = width / 2.0
  cap = min(width * 1.5, bottom - top)
  start = Point { x: x - half, y: bottom }
  "M{start.pair()}V{(top + cap).to_fixed(1)}"
    + curve(half * 0.3, -cap, half, -cap)
    + curve(half * 0.7, 0.0, half, cap)
    + "V{bottom.to_fixed(1)}Z"
}

fn curve(bend_x: F64, bend_y: F64, x: F64, y: F64) -> Text {
  "q" + [bend_x, bend_y, x, y].map(n => n.to_fixed(1)).join(" ")
}

// `count` numbers, evenly spaced from `first` to `last`.
pub fn spaced(first: F64, last: F64, count: Size) -> List<F64> {
  require count >= 2

  List.filled_by(count, i => first + (last - first) * F64(i) / F64(count - 1))
}

expect spaced(1.0, 4.0, 3) == [1.0, 2.5, 4.0]
expect box(1.0, 2.0, 3.0, 4.0) == "M1.0 2.0h3.0v4.0h-3.0Z"
