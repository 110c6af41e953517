import test_tabs { css, wait }
import ../eye { Thing, look_at, open_market }
import ../figure { Kind }
import ../ground { Side }
import ../helpers { cell, crowd, stall, walker }
import ../perspective { middle_of, scale_at }

with test_tabs

fn is_alive(thing: Thing) -> Bool { thing.name is :person | :goat }

test "every visitor and seller is drawn once, in the middle of their own cell" {
  figures = crowd(1).figures
  alive = look_at(open_market(figures)).filter(is_alive)
  expect alive.size == figures.size
  for figure in figures {
    expect alive.count(it => (it.outline[0] - middle_of(figure.cell)).length() < 0.1) == 1
  }
}

test "every drawing is scaled by the distance of the ground that it stands on" {
  for thing in look_at(open_market(crowd(1).figures)) {
    [foot] = thing.feet else continue
    expect (thing.spot.up * 40.0 - scale_at(F64(foot.row))).abs() < 0.03
    expect thing.spot.across == thing.spot.up
  }
}

test "the browser shows someone who's twice as far away at half the size" {
  // The sketcher stands 31 cells before row 0.
  tab = open_market(each([walker(5, 4), walker(5, 39)], [stall(5, 4), stall(5, 39)]))
  wait(1s)
  [far, near] = tab.bounding_boxes(css(".person")) else panic("there should be two people")
  expect (near.height / far.height - 2.0).abs() < 0.01
    and (near.width / far.width - 2.0).abs() < 0.01
}

test "every figure has one shadow, which lies under it" {
  figures = crowd(1).figures
  shadows = look_at(open_market(figures)).filter(thing => thing.name == :shadow)
  expect shadows.size == figures.size
  for figure in figures {
    // A stall's spills a little onto the cells around it.
    reach = if figure.kind == :stall { 2 } else { 0 }
    under = shadows.filter(it => it.feet.all(foot => foot.distance_to(figure.cell) <= reach))
    expect under.count(it => (it.feet.size == 4) == (figure.kind == :stall)) == 1
  }
}

test "every seller, visitor and goat is seen to be turned the way that it faces" {
  var figures = List<Figure>()
  for kind in Kind.all {
    for facing in Side.all {
      // With look 0, a walker in profile is a goat.
      for look in 0..2 {
        spot = cell(Int(facing) * 8 - 12, 3 + Int(kind) * 9 + look * 5)
        figures.push(Figure { kind, cell: spot, facing, look: u16(look) })
      }
    }
  }

  alive = look_at(open_market(figures)).filter(is_alive)
  expect alive.count(thing => thing.name == :goat) == 2
  for figure in figures {
    expect alive.filter(it => it.feet == [figure.cell]).map(it => it.facing()) == [figure.facing]
  }
}

test "a nose points the way that its owner faces" {
  facing = each(Side.left, Side.right)
  tab = open_market([stall(0, 4, facing: facing)])
  (head, picture) = (tab.bounding_box(css(".head")), tab.bounding_box(css("#picture")))

  // But for its nose, this head would be in the very middle of the picture.
  lean = head.x + head.width / 2.0 - (picture.x + picture.width / 2.0)
  expect (if facing == :right { lean } else { -lean }) > 0.3
}
