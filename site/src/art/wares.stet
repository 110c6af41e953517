// What's for sale. Each heap takes one cell, with its base at the origin.
import ./wardrobe { cream, ink, leather, straw }

pub type Wares = peppers | mangoes | onions | melons | spices | calabashes | pots | cloth | fish

// `place` counts a stall's heaps from 0 to 2, so that they needn't all be alike.
pub view Goods(wares: Wares, place: Int) {
  match wares {
    :peppers => <Basket color={if place == 1 { "#4c9a3f" } else { "#d8322a" }}/>
    :mangoes => <Basket color={if place == 1 { "#f7bd2b" } else { "#ee7f1d" }}/>
    :onions => <Basket color={if place == 2 { "#f3dfb2" } else { "#9c3d6b" }}/>
    :melons => <Melons is_cut={place == 1}/>
    :spices => <Spice color={spice_colors[place]}/>
    :calabashes => <Calabashes count={2 + place % 2}/>
    :pots => <Pot is_tall={place != 1}/>
    :cloth => <Bolts first={place}/>
    :fish => <Fish/>
  }
}

const spice_colors: List<Literal> = ["#c9372c", "#f2b01e", "#6f8a35"]
const bolt_colors: List<Literal> = ["#24407e", "#f7bd2b", "#d6457b", cream, "#12807a", "#e0661f"]

view Basket(color: Literal) {
  <path
    stroke={color}
    stroke-width="9"
    d="M-11 -15h.1M-4 -16h.1M4 -16h.1M11 -15h.1M-7 -21h.1M7 -21h.1M0 -25v5"
  />
  <path
    stroke={cream}
    stroke-opacity="0.5"
    stroke-width="2"
    d="M-12 -17h.1M-8 -23h.1M-1 -27h.1M5 -22h.1M-2 -18h.1"
  />
  <path fill={straw} d="M-17 -14H17L12 1H-12Z"/>
  <path stroke={leather} stroke-width="1.5" d="M-16 -13H16M-13 -6H13"/>
}

view Melons(is_cut: Bool) {
  <path stroke="#2f7040" stroke-width="17" d="M-10 -8h2M8 -8h2"/>
  <path
    stroke="#8fc46a"
    stroke-width="1.6"
    d="M-16 -11q7 -4 14 0M-16 -5q7 3 14 0M2 -11q7 -4 14 0M2 -5q7 3 14 0"
  />
  if is_cut {
    <path fill="#ee4d4d" stroke="#8fc46a" stroke-width="3" d="M-13 -28a13 13 0 0 0 26 0"/>
  } else {
    <ellipse cy="-21" rx="10" ry="8" fill="#4c9a3f"/>
  }
}

view Spice(color: Literal) {
  <path fill={color} d="M-15 -10L-2 -30q2 -2 4 0L15 -10Z"/>
  <path fill={cream} d="M-18 -11H18Q16 1 8 1H-8Q-16 1 -18 -11Z"/>
  <path stroke="#24407e" stroke-width="2" d="M-17 -11H17"/>
}

view Calabashes(count: Int) {
  for i in reverse 0..count {
    radius = 17 - i * 3
    rim = -14 - i * 8
    <path
      fill={if i == 1 { "#f0c75e" } else { "#dd9a2e" }}
      d="M{-radius} {rim}a{radius} 15 0 0 0 {radius * 2} 0Z"
    />
    <path
      stroke={leather}
      stroke-width="1.5"
      stroke-dasharray="1 4"
      d="M{3 - radius} {rim + 4}H{radius - 2}"
    />
  }
}

view Pot(is_tall: Bool) {
  <g transform={if is_tall { none } else { "scale(0.8)" }}>
    <path fill="#b04a2a" d="M-7 1C-22 -6 -19 -24 -6 -28L-10 -34H10L6 -28C19 -24 22 -6 7 1Z"/>
    <path stroke={cream} stroke-width="1.6" d="M-12 -16l4 -4l4 4l4 -4l4 4l4 -4l4 4"/>
    <ellipse cy="-34" rx="10" ry="2.2" fill={ink}/>
  </g>
}

view Bolts(first: Int) {
  for i in 0..4 {
    <rect
      x={i % 2 * 2 - 17}
      y={-7 - i * 7}
      width="32"
      height="7.5"
      rx="3"
      fill={bolt_colors[first + i]}
    />
  }
}

view Fish() {
  for i in -1..=1 {
    <path
      transform="translate({i * 9} -6) rotate({i * 18})"
      fill={if i == 0 { "#a9c2c9" } else { "#6b8796" }}
      d="M-3 0Q-8 -10 -1 -19L-6 -26L0 -24L6 -26L1 -19Q8 -10 3 0Z"
    />
  }
  <path fill={leather} d="M-18 -9H18L13 1H-13Z"/>
}

pub view Sack() {
  <path class="sack" fill="#efe3c8" d="M-12 0Q-17 -16 -5 -24L-8 -30H8L5 -24Q17 -16 12 0Z"/>
  <path class="sack" stroke="#b04a2a" stroke-width="2" d="M-5 -24H5M-2 -18V-2M3 -18V-2"/>
}

pub view Bench() {
  <path class="bench" fill={leather} d="M-19 -13H19v5h-3V0h-4V-8H-12V0h-4V-8h-3Z"/>
}
