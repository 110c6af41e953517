// The houses, trees and gates round the square.
import ../light { Light }
import ../perspective { project, stand }
import ../shapes { box, pinnacle, polygon, spaced }

// The column at which the side walls stand, just outside the square. `side` is -1 or 1.
fn edge(side: F64, row: F64) -> F64 { side * (16.9 + row / 3.0) }

pub view Skyline(light: Light) {
  <g fill={light.town}>
    for i in 0..22 {
      left = F64(i) * 75.0 - 20.0
      top = 352.0 + F64(i * 37 % 5) * 9.0
      <path
        d={
          box(left, top, 76.0, 120.0)
            + spaced(left + 5.0, left + 71.0, 2 + i % 3)
              .map(x => pinnacle(x, top - 11.0, top, 9.0))
              .join("")
        }
      />
    }
  </g>
}

// One side of the square, from far to near. A lane comes in between the houses.
pub view Flank(side: F64, light: Light) {
  <g transform={stand(side * 31.0, 47.0)}><Tree light={light}/></g>
  <g transform={stand(side * 37.5, 44.0)}>
    <House height={if side < 0.0 { 250.0 } else { 180.0 }} light={light}/>
  </g>
  <g transform={stand(side * 29.0, 41.6)}><House height={130.0} light={light}/></g>
  <g transform={stand(side * 32.5, 35.0)}>
    if side < 0.0 { <Tree light={light}/> } else { <Palm light={light}/> }
  </g>
  <g transform={stand(side * 29.4, 26.0)}>
    <House height={if side < 0.0 { 130.0 } else { 170.0 }} light={light}/>
  </g>
}

// A side wall, with its gate.
pub view Boundary(side: F64, light: Light) {
  <g class="side_wall">
    <SideWall side={side} from={41.5} to={22.6} light={light}/>
    <g transform={stand(edge(side, 22.6), 22.6)}><Gatepost light={light}/></g>
    <g transform={stand(edge(side, 14.6), 14.6)}><Gatepost light={light}/></g>
    <SideWall side={side} from={14.4} to={-2.0} light={light}/>
  </g>
}

view SideWall(side: F64, from: F64, to: F64, light: Light) {
  (far, near) = (edge(side, from), edge(side, to))
  inner = [project(far - side * 0.25, from, up: 0.7), project(near - side * 0.25, to, up: 0.7)]

  <path
    fill={light.shade}
    d={polygon(inner + [project(near - side * 0.35, to), project(far - side * 0.35, from)])}
  />
  <path
    fill={light.lit}
    d={polygon(
      inner + [project(near + side * 0.25, to, up: 0.7), project(far + side * 0.25, from, up: 0.7)]
    )}
  />
}

// The wall along the bottom of the picture, with the main gate in it.
pub view NearWall(light: Light) {
  <g class="wall">
    for left in [0, 900] {
      x = F64(left)
      <path fill={light.lit} d={box(x, 960.0, 700.0, 14.0)}/>
      <path fill={light.mud} d={box(x, 972.0, 700.0, 28.0)}/>
      <path
        fill={light.shade}
        d={spaced(x + 50.0, x + 650.0, 11).map(at => pinnacle(at, 981.0, 1000.0, 11.0)).join("")}
      />
    }
    <g transform={stand(-2.0, -2.4)}><Gatepost light={light}/></g>
    <g transform={stand(2.0, -2.4)}><Gatepost light={light}/></g>
  </g>
}

view Gatepost(light: Light) {
  <path class="gatepost" fill={light.shade} d={pinnacle(0.0, -64.0, 0.0, 32.0)}/>
  <path fill={light.lit} d={pinnacle(-3.0, -64.0, 0.0, 26.0)}/>
  <path stroke={light.wood} stroke-width="3.5" stroke-linecap="round" d="M-20 -28h9M11 -28h9"/>
}

view House(height: F64, light: Light) {
  top = -height
  crown = spaced(-34.0, 34.0, 5).map(x => pinnacle(x, top - 24.0, top + 2.0, 14.0))
  pillars = [-108.0, -52.0, 52.0, 108.0]

  <path fill={light.mud} d={box(-112.0, top, 224.0, height)}/>
  <path fill={light.shade} d={pillars[..3].map(x => box(x, top, 17.0, height)).join("")}/>
  <path
    fill={light.lit}
    d={(crown + pillars.map(x => pinnacle(x, top - 32.0, 0.0, 20.0))).join("")}
  />
  <path fill="#2c6e73" d="M-17 0v-58q19 -22 38 0v58Z"/>
  <path
    fill={light.wood}
    d={
      [-84.0, -5.0, 77.0].map(x => box(x, top + 30.0, 14.0, 20.0)).join("")
        + spaced(-26.0, 26.0, 5).map(x => box(x, top + 12.0, 5.0, 6.0)).join("")
    }
  />
}

view Tree(light: Light) {
  <path fill={light.wood} d="M-11 0l4 -110l-38 -60l9 -5l36 48l30 -54l9 5l-31 68l4 108Z"/>
  <path
    fill={light.leaf}
    d="M-105 -150a46 46 0 0 1 -8 -88a58 58 0 0 1 84 -52a62 62 0 0 1 110 28a57 57 0 0 1 22 112Z"
  />
  <path
    fill={light.frond}
    d="M-113 -238a58 58 0 0 1 84 -52a62 62 0 0 1 84 -12q-8 52 -62 44q-36 52 -106 20ZM10 -190a34 30 0 0 1 68 0Z"
  />
}

view Palm(light: Light) {
  <path fill={light.wood} d="M-8 0q22 -200 -4 -400h10q30 200 10 400Z"/>
  for i in 0..9 {
    <path
      transform="translate(-7 -400) rotate({i * 32 - 218})"
      fill={if i % 2 == 0 { light.leaf } else { light.frond }}
      d="M0 0q52 -30 112 0q-56 14 -112 0Z"
    />
  }
}
