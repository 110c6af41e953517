import test_tabs
import ../eye { Name, Thing, look_at, open_market }
import ../ground { Side }
import ../helpers { crowd }

with test_tabs

// The cells of the stall that such things stand on, across and deep from its middle, and in order.
fn spots_of(things: [Thing], name: Name, stall: Figure) -> List<(Int, Int)> {
  feet = things.filter(thing => thing.name == name).flat_map(thing => thing.feet)
  stall.footprint()
    .filter(cell => feet.has(cell))
    .map(cell => (cell.column - stall.cell.column, cell.row - stall.cell.row))
    .sorted()
}

test "nothing but a shadow touches the ground outside one footprint" {
  figures = crowd(2).figures
  for thing in look_at(open_market(figures)).filter(thing => thing.name != :shadow) {
    owners = figures.filter(it => it.kind == :stall or thing.name is :person | :goat)
    expect owners.any(owner => thing.feet.all(foot => owner.covers(foot)))
  }
}

test "a stall's mat reaches its four corners, and its poles stand in them" {
  figures = crowd(2).figures
  things = look_at(open_market(figures))
  corners: List<(Int, Int)> = [(-1, -1), (-1, 1), (1, -1), (1, 1)]
  for stall in figures.filter(figure => figure.kind == :stall) {
    expect spots_of(things, :mat, stall) == corners
    for name in [Name.poles, :roof] {
      expect spots_of(things, name, stall)
        == if Design(stall.look).has_roof() { corners } else { [] }
    }
  }
}

// This is why a roof can be drawn whole, with its stall's nearest row.
test "a roof is above everyone's head, and overhangs nobody else's ground" {
  for roof in look_at(open_market(crowd(2).figures)).filter(thing => thing.name == :roof) {
    [far_left, _, _, _] = roof.feet else panic("a roof should have four poles")
    (column, row) = (F64(far_left.column + 1), F64(far_left.row - 1))
    edges = [-1.5, 1.5].flat_map(deep => [-1.5, 1.5].map(x => project(column + x, row + deep).x))
    expect roof.outline.all(it => edges.any(x => x < it.x) and edges.any(x => x > it.x))
    expect roof.outline.any(it => it.y < project(column, row + 1.0, up: 2.8).y)
  }
}

table counter(facing: Side) -> List<(Int, Int)> {
  :near  => [(-1, -1), (0, -1), (1, -1)]
  :far   => [(-1, 1), (0, 1), (1, 1)]
  :left  => [(-1, -1), (-1, 0), (-1, 1)]
  :right => [(1, -1), (1, 0), (1, 1)]
}

test "a seller sits in the middle, and looks over three heaps at the aisle" {
  figures = crowd(2).figures
  things = look_at(open_market(figures))
  stalls = figures.filter(figure => figure.kind == :stall)
  expect Side.all.all(side => stalls.any(stall => stall.facing == side))
  for stall in stalls {
    expect spots_of(things, :goods, stall) == counter(stall.facing)
    sellers = things.filter(thing => thing.name == :person and thing.feet == [stall.cell])
    expect sellers.map(seller => seller.facing()) == [stall.facing]
  }
}
