// Everything that lies behind the figures.
import ../ground { Cell }
import ../light { Light }
import ../perspective { height, stand, width }
import ./lanes { Lanes }
import ./mosque { Mosque }
import ./town { Flank, Skyline }

pub view Scenery(lanes: Set<Cell>, light: Light) {
  <Sky light={light}/>
  <Skyline light={light}/>
  <Sand light={light}/>
  if not lanes.is_empty() { <Lanes cells={lanes} light={light}/> }
  <Flank side={-1.0} light={light}/>
  <Flank side={1.0} light={light}/>
  <Mosque light={light}/>
}

view Sky(light: Light) {
  <rect class="sky" width={width} height={height} fill={light.sky}/>
  <path fill={light.haze} opacity="0.45" d="M0 170q400 -50 800 -10t800 -20V470H0Z"/>
  <path fill={light.haze} d="M0 270q400 30 800 -10t800 10V470H0Z"/>
  <g fill={light.sun}>
    <circle cx="210" cy={light.sun_y} r="56"/>
    <path
      opacity="0.8"
      d="M1150 112q10 -26 50 -22q22 -36 70 -16q40 -10 56 20q44 -4 54 18ZM330 78q12 -20 42 -16q26 -26 60 -2q34 -2 44 18Z"
    />
  </g>
  for i, (x, y) in [(660, 96), (694, 70), (632, 62), (1400, 190), (1366, 172)] key i {
    <path fill={light.wood} d="M{x} {y}q8 -8 13 0q7 -10 16 -5q-10 0 -16 10q-5 -7 -13 -5Z"/>
  }
}

view Sand(light: Light) {
  <rect y="440" width={width} height={height - 440.0} fill={light.sand}/>
  <g fill={light.scuff}>
    for i in 0..70 {
      row = F64(i * 17 % 41)
      column = (F64(i * i * 7 % 71) / 35.0 - 1.0) * (15.0 + row / 3.0)
      <path
        transform={stand(column, row)}
        d={
          if i % 3 == 0 {
            "M-70 0q50 -12 120 -3q-40 12 -120 3Zm70 12q30 -7 70 -2q-30 7 -70 2Z"
          } else {
            "M0 0a5 3 0 0 1 10 0Zm16 7a3 2 0 0 1 7 0Z"
          }
        }
      />
    }
  </g>
}
