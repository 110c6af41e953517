// The colors of the scenery under each sky.
import json { Json }

pub data Light {
  sun_y: F64,
  sky: Literal,
  haze: Literal,
  sun: Literal,
  town: Literal,
  sand: Literal,
  scuff: Literal,
  earth: Literal,
  rut: Literal,
  // The ground shows through this, so that a shadow darkens sand and lane alike.
  shadow: Literal,
  lit: Literal,
  mud: Literal,
  shade: Literal,
  wood: Literal,
  leaf: Literal,
  frond: Literal,
}

const clear = Light {
  sun_y: 170.0,
  sky: "#9fd0d6",
  haze: "#d9ebdc",
  sun: "#fff6dc",
  town: "#d9b896",
  sand: "#f1d7a4",
  scuff: "#e9c98f",
  earth: "#d6a878",
  rut: "#c4925f",
  shadow: "#a15f1f",
  lit: "#e3a869",
  mud: "#cf8c52",
  shade: "#a8653c",
  wood: "#54301f",
  leaf: "#3f6f4f",
  frond: "#64925a",
}

// The harmattan is the dry wind that fills the winter sky with dust from the Sahara.
const dusty = Light {
  sun_y: 90.0,
  sky: "#ecd2a0",
  haze: "#f8e9c6",
  sun: "#fffdf4",
  town: "#e6cb9f",
  sand: "#f5e2b8",
  scuff: "#eed6a4",
  earth: "#dcb98c",
  rut: "#caa371",
  shadow: "#b6813d",
  lit: "#e0b984",
  mud: "#d0a26b",
  shade: "#b38355",
  wood: "#70482e",
  leaf: "#7d8a5c",
  frond: "#9ea673",
}

const glowing = Light {
  sun_y: 270.0,
  sky: "#6a4a86",
  haze: "#f5a060",
  sun: "#ffd98a",
  town: "#b4666a",
  sand: "#e8ad7c",
  scuff: "#df9e70",
  earth: "#c68862",
  rut: "#b27254",
  shadow: "#732439",
  lit: "#c0704f",
  mud: "#9e5345",
  shade: "#743a3f",
  wood: "#381c28",
  leaf: "#33454a",
  frond: "#526350",
}

pub table Sky | label: Str  | light: Light {
  morning     | "Morning"   | clear
  harmattan   | "Harmattan" | dusty
  sunset      | "Sunset"    | glowing
}

pub Sky is Json
