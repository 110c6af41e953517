// The illustration itself.
import ./art/scenery { Scenery }
import ./art/town { NearWall }
import ./light { Light }
import ./perspective { height, width }

pub view Picture(light: Light) {
  <svg
    id="picture"
    viewBox="0 0 {width} {height}"
    role="img"
    aria-label="The square in front of the Great Mosque of Djenné"
  >
    <Scenery light={light}/>
    <NearWall light={light}/>
  </svg>
}
