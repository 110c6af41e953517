// The colors of the scenery.
pub table Light | sky: Literal | haze: Literal | sun: Literal | town: Literal | sand: Literal
    | scuff: Literal | lit: Literal | mud: Literal | shade: Literal | wood: Literal | leaf: Literal
    | frond: Literal {
  morning | "#9fd0d6" | "#d9ebdc" | "#fff6dc" | "#d9b896" | "#f1d7a4" | "#e9c98f" | "#e3a869" | "#cf8c52" | "#a8653c" | "#54301f" | "#3f6f4f" | "#64925a"
}
