// The colors of the scenery.
pub data Light {
  sky: Literal,
  haze: Literal,
  sun: Literal,
  town: Literal,
  sand: Literal,
  scuff: Literal,
  shadow: Literal,
  lit: Literal,
  mud: Literal,
  shade: Literal,
  wood: Literal,
  leaf: Literal,
  frond: Literal,
}

pub const morning = Light {
  sky: "#9fd0d6",
  haze: "#d9ebdc",
  sun: "#fff6dc",
  town: "#d9b896",
  sand: "#f1d7a4",
  scuff: "#e9c98f",
  shadow: "#d9b37c",
  lit: "#e3a869",
  mud: "#cf8c52",
  shade: "#a8653c",
  wood: "#54301f",
  leaf: "#3f6f4f",
  frond: "#64925a",
}
