import test_tabs { css }
import ../eye { Name, Thing, look_at, measure, open_market }
import ../figure { Kind }
import ../ground { Side }
import ../helpers { cell, crowd, stall, walker }
import ../perspective { middle_of, scale_at }
import ./wardrobe

with test_tabs

fn is_alive(thing: Thing) -> Bool { thing.name is :person | :goat }

test "every visitor and seller is drawn once, in the middle of their own cell" {
  figures = crowd(1).figures
  alive = look_at(open_market(figures)).filter(is_alive)
  expect alive.size == figures.size
  for figure in figures {
    expect alive.count(it => (it.outline[0] - middle_of(figure.cell)).length() < 0.1) == 1
  }
}

test "every drawing is scaled by the distance of the ground that it stands on" {
  for thing in look_at(open_market(crowd(1).figures)) {
    [foot] = thing.feet else continue
    expect (thing.spot.up * 40.0 - scale_at(F64(foot.row))).abs() < 0.03
    expect thing.spot.across == thing.spot.up
  }
}

test "as the browser draws them, nothing floats or sinks, and nobody is a giant" {
  tab = open_market(crowd(1).figures)
  things = look_at(tab)
  for name in [Name.person, :goat, :goods, :bench] {
    extents = measure(tab, ".{name.name}")
    for i, thing in things.filter(it => it.name == name) {
      // These are heights above the ground, in cells.
      (ground, cell_size) = (thing.spot.origin.y, thing.spot.up * 40.0)
      (base, top) =
        ((ground - extents[i].bottom) / cell_size, (ground - extents[i].top) / cell_size)
      is_on_bench = name == :goods and things.any(it => it.name == :bench and it.feet == thing.feet)
      expect (base - (if is_on_bench { 0.325 } else { 0.0 })).abs() < 0.15
      expect if name == :person { 1.3 < top < 2.8 } else { top < 1.3 }
    }
  }
}

test "the browser shows someone who's twice as far away at half the size" {
  // The sketcher stands 31 cells before row 0.
  tab = open_market(each([walker(5, 4), walker(5, 39)], [stall(5, 4), stall(5, 39)]))
  [far, near] = tab.bounding_boxes(css(".person")) else panic("there should be two people")
  expect (near.height / far.height - 2.0).abs() < 0.01
    and (near.width / far.width - 2.0).abs() < 0.01
}

test "every figure has one shadow, which lies under it" {
  figures = crowd(1).figures
  shadows = look_at(open_market(figures)).filter(thing => thing.name == :shadow)
  expect shadows.size == figures.size
  for figure in figures {
    // A stall's spills a little onto the cells around it.
    reach = if figure.kind == :stall { 2 } else { 0 }
    under = shadows.filter(it => it.feet.all(foot => foot.distance_to(figure.cell) <= reach))
    expect under.count(it => (it.feet.size == 4) == (figure.kind == :stall)) == 1
  }
}

test "every seller, visitor and goat is seen to be turned the way that it faces" {
  var figures = List<Figure>()
  for kind in Kind.all {
    for facing in Side.all {
      // With look 0, a walker in profile is a goat.
      for look in 0..2 {
        spot = cell(Int(facing) * 8 - 12, 3 + Int(kind) * 9 + look * 5)
        figures.push(Figure { kind, cell: spot, facing, look: u16(look) })
      }
    }
  }

  alive = look_at(open_market(figures)).filter(is_alive)
  expect alive.count(thing => thing.name == :goat) == 2
  for figure in figures {
    expect alive.filter(it => it.feet == [figure.cell]).map(it => it.facing()) == [figure.facing]
  }
}

test "a nose points the way that its owner faces" {
  facing = each(Side.left, Side.right)
  tab = open_market([stall(0, 4, facing: facing)])
  (head, picture) = (tab.bounding_box(css(".head")), tab.bounding_box(css("#picture")))

  // But for its nose, this head would be in the very middle of the picture.
  lean = head.x + head.width / 2.0 - (picture.x + picture.width / 2.0)
  expect (if facing == :right { lean } else { -lean }) > 0.3
}

test "the trim on a boubou's chest is turned the way that its owner faces" {
  var look: u16 = 1
  while wardrobe.Outfit(look).dress != :boubou { look += 1 }
  facing = Side.all[each(0..4)]
  tab = open_market([Figure { kind: :talker, cell: cell(0, 4), facing, look }])
  expect tab.count(css(".bib")) == if facing == :far { 0 } else { 1 }
  if facing == :far { return }

  (bib, middle) = (measure(tab, ".bib")[0], middle_of(cell(0, 4)).x)
  expect (bib.left < middle, bib.right > middle) == (facing != :right, facing != :left)
}
