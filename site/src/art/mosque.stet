// The east front of the Great Mosque: three towers in a ribbed wall, on a raised terrace.
import ../light { Light }
import ../shapes { box, pinnacle, spaced }

const terrace = 424.0

pub view Mosque(light: Light) {
  <g class="mosque">
    <Wall light={light}/>
    <Tower x={352.0} top={238.0} width={46.0} light={light} is_corner={true}/>
    <Tower x={1248.0} top={238.0} width={46.0} light={light} is_corner={true}/>
    <Tower x={566.0} top={152.0} width={104.0} light={light}/>
    <Tower x={1034.0} top={152.0} width={104.0} light={light}/>
    <Tower x={800.0} top={104.0} width={128.0} light={light}/>
    <Terrace light={light}/>
    <Steps light={light}/>
  </g>
}

view Wall(light: Light) {
  ribs = spaced(397.0, 493.0, 4)
    + spaced(644.0, 712.0, 3)
    + spaced(888.0, 956.0, 3)
    + spaced(1107.0, 1203.0, 4)

  <path fill={light.mud} d={box(352.0, 268.0, 896.0, 170.0)}/>
  <path fill={light.shade} d={ribs.map(x => box(x, 268.0, 14.0, 170.0)).join("")}/>
  <path fill={light.lit} d={ribs.map(x => pinnacle(x, 232.0, terrace + 9.0, 16.0)).join("")}/>
  <Beams xs={ribs} ys={[286.0, 318.0]} light={light}/>
}

// A tower narrows in two steps. Its highest pinnacle carries an ostrich egg.
view Tower(x: F64, top: F64, width: F64, light: Light, is_corner: Bool = false) {
  (foot, waist, neck) = (width * 0.54, width * 0.46, width * 0.36)
  (tip, ledge, base) = (top - width * 0.42, top + width * 0.42, terrace + 9.0)
  right_side = "H{neck}L{neck + 2.0} {ledge}H{waist}L{foot} {base}"
  left_side = "H{-foot}L{-waist} {ledge}H{-neck - 2.0}"
  edge_of_shade = "H{foot * 0.74}L{waist * 0.74} {ledge + 5.0}H{-waist}v-5H{neck * 0.72}"
  horns = pinnacle(neck * 0.8, top - width * 0.22, top + 1.0, neck * 0.4)
    + pinnacle(waist * 0.89, ledge - width * 0.18, ledge + 1.0, waist * 0.22)

  <g transform="translate({x} 0)">
    <path fill={light.lit} d="M{-neck} {top}{right_side}{left_side}Z"/>
    <path fill={light.mud} d="M{neck * 0.7} {top}{right_side}{edge_of_shade}Z{horns}"/>
    <path
      fill={light.lit}
      transform="scale(-1 1)"
      d={horns + pinnacle(0.0, tip, top + 1.0, neck * 0.66)}
    />
    <ellipse cy={tip - 5.0} rx="4.5" ry="6" fill="#fffaf0"/>
    if not is_corner {
      <path fill={light.shade} d="M{waist + 2.0} 268h13L{foot + 16.0} {base}h-16Z"/>
      <path fill={light.wood} d={pinnacle(0.0, ledge + 26.0, ledge + 40.0, 8.0)}/>
    }
    <Beams
      xs={spaced(-neck * 0.72, neck * 0.72, if is_corner { 2 } else { 5 })}
      ys={[top + width * 0.2] + spaced(ledge + 18.0, 368.0, if is_corner { 4 } else { 6 })}
      light={light}
    />
  </g>
}

// The toron are bundles of palm wood that stick out of the walls. Plasterers stand on them each
// year.
view Beams(xs: [F64], ys: [F64], light: Light) {
  starts = xs.flat_map(x => ys.map(y => "M{x.round()} {y.round()}"))

  <g fill="none" stroke-linecap="round">
    <path
      stroke={light.shade}
      stroke-width="3"
      opacity="0.6"
      d={starts.map(start => "{start}l7 13").join("")}
    />
    <path stroke={light.wood} stroke-width="4" d={starts.map(start => "{start}l-7 2").join("")}/>
  </g>
}

view Terrace(light: Light) {
  posts = spaced(282.0, 1318.0, 29)

  <path fill={light.shade} d={box(324.0, terrace, 952.0, 12.0)}/>
  <path fill={light.mud} d={box(276.0, terrace + 8.0, 1048.0, 39.0)}/>
  <path fill={light.lit} d={posts.map(x => pinnacle(x, terrace - 6.0, 471.0, 12.0)).join("")}/>
  <path fill={light.shade} d={box(276.0, 467.0, 1048.0, 4.0)}/>
}

view Steps(light: Light) {
  <path fill={light.sand} d="M768 {terrace}h64l8 48h-80Z"/>
  <path
    fill={light.mud}
    d={spaced(terrace + 4.0, 467.0, 6).map(y => box(762.0, y, 76.0, 4.0)).join("")}
  />
  for x in [754, 846] {
    <path fill={light.shade} d={pinnacle(F64(x) + 4.0, 398.0, 471.0, 22.0)}/>
    <path fill={light.lit} d={pinnacle(F64(x), 396.0, 471.0, 20.0)}/>
  }
}
