// A stall is a mat, with the seller in the middle, wares along the side that faces the aisle, and
// usually some shade.
import random
import ../figure { Figure }
import ../ground { Cell }
import ../light { Light }
import ../perspective { patch, project, scale_at, stand }
import ../shapes { Point, line, polygon, spaced }
import ./people { Person }
import ./wardrobe { Outfit, leather, pick, pick_dyes, straw }
import ./wares { Bench, Goods, Sack, Wares }

// The size of a roof, in cells from the middle of the stall.
const roof_side = 1.42
const roof_depth = 1.15
const roof_height = 2.85
const stripes = 7

type Shelter = awning | thatch | parasol | open_air

data Design { shelter: Shelter, wares: Wares, deep: Literal, pale: Literal, height: F64 }

fn Design.new(look: u16) -> Design {
  var rng = random.stream(look, 1)
  (deep, pale) = pick_dyes(edit rng)
  shelters: List<Shelter> = [:awning, :awning, :awning, :thatch, :parasol, :parasol, :open_air]
  shelter = pick(edit rng, shelters)
  height = roof_height + 0.3 * rng.float()
  Design { shelter, wares: pick(edit rng, Wares.all), deep, pale, height }
}

fn Design.has_roof(self) -> Bool { @shelter is :awning | :thatch }

// A point that's measured from the middle of the stall.
fn spot(stall: Figure, across: F64, deep: F64, up: F64) -> Point {
  project(F64(stall.cell.column) + across, F64(stall.cell.row) + deep, up: up)
}

pub fn shadow(stall: Figure) -> Text {
  corners = [(-1.2, -1.55), (1.7, -1.55), (1.7, 1.0), (-1.2, 1.0)]
  polygon(corners.map(((across, deep)) => spot(stall, across, deep, 0.0)))
}

pub view Mat(stall: Figure, light: Light) {
  design = Design(stall.look)

  <path
    class="mat"
    fill={if design.has_roof() { light.mud } else { light.shade }}
    d={patch(stall.cell, 1.38)}
  />
  <path
    class="mat"
    stroke={design.pale}
    stroke-width="1.5"
    stroke-dasharray="5 5"
    d={patch(stall.cell, 1.22)}
  />
}

// What stands in one of the stall's three rows. A roof is above everything that it overlaps, so it
// goes with the nearest.
pub view StallSlice(stall: Figure, row: Int) {
  design = Design(stall.look)
  depth = row - stall.cell.row

  if design.has_roof() and depth == 1 {
    <Poles stall={stall} deep={roof_depth} height={design.height}/>
  }
  for across in [-1, 1, 0] {
    <g transform={stand(F64(stall.cell.column) + 0.9 * F64(across), F64(row))}>
      <Furnishing
        stall={stall}
        design={design}
        cell={Cell { column: stall.cell.column + across, row }}
      />
    </g>
  }
  if design.has_roof() and depth == -1 {
    <Poles stall={stall} deep={-roof_depth} height={design.height}/>
    <Roof stall={stall} design={design}/>
  }
}

view Furnishing(stall: Figure, design: Design, cell: Cell) {
  if cell == stall.cell {
    if design.shelter == :parasol { <Parasol design={design}/> }
    <Person outfit={Outfit.for_seller(stall.look)} pose={:sitting} facing={stall.facing}/>
  } else if cell.distance_to(stall.doorstep()) == 1 {
    if design.has_roof() { <Bench/> }
    <g class="goods" transform={if design.has_roof() { "translate(0 -13)" } else { none }}>
      <Goods wares={design.wares} place={(cell.column + cell.row).floor_mod(3)}/>
    </g>
  } else if (cell.column * 2 + cell.row + stall.look).floor_mod(5) == 0 {
    <Sack/>
  }
}

view Poles(stall: Figure, deep: F64, height: F64) {
  poles = [-1.35, 1.35].map(x => line([spot(stall, x, deep, 0.0), spot(stall, x, deep, height)]))

  <path
    class="poles"
    stroke={leather}
    stroke-width={(scale_at(F64(stall.cell.row)) * 0.08).to_fixed(1)}
    d={poles.join("")}
  />
}

// Each stripe runs from the back of the roof to the front, and hangs over in a point.
view Roof(stall: Figure, design: Design) {
  is_thatch = design.shelter == :thatch
  edges = spaced(-roof_side, roof_side, (if is_thatch { stripes * 3 } else { stripes }) + 1)
  strips = List.filled_by(edges.size - 1, i => strip(stall, edges[i], edges[i + 1], design.height))

  <path class="roof" fill={if is_thatch { "#a8742c" } else { design.deep }} d={strips.join("")}/>
  <path
    class="roof"
    fill={if is_thatch { straw } else { design.pale }}
    d={List.filled_by(strips.size / 2, i => strips[2 * i + 1]).join("")}
  />
}

fn strip(stall: Figure, left: F64, right: F64, height: F64) -> Text {
  polygon([
    spot(stall, left, roof_depth, height),
    spot(stall, right, roof_depth, height),
    spot(stall, right, -roof_depth, height),
    spot(stall, right, -roof_depth, height - 0.16),
    spot(stall, (left + right) / 2.0, -roof_depth, height - 0.34),
    spot(stall, left, -roof_depth, height - 0.16),
    spot(stall, left, -roof_depth, height),
  ])
}

view Parasol(design: Design) {
  <g class="parasol" transform="translate(24 -2) rotate(-9)">
    <path stroke={leather} stroke-width="3" d="M0 0V-133"/>
    <path
      fill={design.deep}
      d="M-62 -94Q-48 -128 0 -128T62 -94q-10 7 -21 1q-13 9 -27 1q-14 8 -28 0q-14 8 -27 -1q-11 6 -21 -1Z"
    />
    <path
      fill={design.pale}
      d="M0 -128Q-30 -122 -41 -93q13 9 27 1Q-11 -116 0 -128Q11 -116 14 -92q14 8 27 -1Q30 -122 0 -128Z"
    />
  </g>
}
