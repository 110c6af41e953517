// The illustration itself.
import ./art/figures { Shadow, Upright }
import ./art/scenery { Scenery }
import ./art/stalls { Mat }
import ./art/town { Boundary, NearWall }
import ./layers
import ./light { Light }
import ./market { Market }
import ./perspective { height, width }

pub view Picture(market: Market, light: Light) {
  <svg
    id="picture"
    viewBox="0 0 {width} {height}"
    role="img"
    aria-label="The square in front of the Great Mosque of Djenné"
  >
    // A saved picture's outer <svg> fills the window, whatever its shape. This one cuts off what
    // strays past the frame.
    <svg width={width} height={height}>
      <Scenery lanes={market.lanes} light={light}/>
      <g fill="none" stroke-linecap="round" stroke-linejoin="round">
        // What lies flat comes first, so that it covers nobody's feet. With `opacity` here,
        // Chromium would blur the figures.
        <g fill-opacity="0.3">
          for figure in market.figures key (figure.cell.column, figure.cell.row) {
            <Shadow figure={figure} light={light}/>
          }
        </g>
        for figure in market.figures key (figure.cell.column, figure.cell.row) {
          if figure.kind == :stall { <Mat stall={figure} light={light}/> }
        }
        <Boundary side={-1.0} light={light}/>
        <Boundary side={1.0} light={light}/>
        for layer in layers.back_to_front(market.figures)
            key (layer.figure.cell.column, layer.row) {
          <Upright layer={layer}/>
        }
      </g>
      <NearWall light={light}/>
    </svg>
  </svg>
}
