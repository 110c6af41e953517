// Stands each figure on the ground.
import ../figure { Figure }
import ../layers { Layer }
import ../light { Light }
import ../perspective { stand }
import ./people { Goat, Person, Pose }
import ./stalls { StallSlice }
import ./wardrobe { Outfit }

pub view Shadow(figure: Figure, light: Light) {
  if figure.kind == :stall {
    <path class="shadow" fill={light.shadow} d={stalls.shadow(figure)}/>
  } else {
    <ellipse class="shadow" transform={footing(figure)} cx="12" rx="26" ry="6" fill={light.shadow}/>
  }
}

pub view Upright(layer: Layer) {
  figure = layer.figure

  <g class="figure {figure.kind.name} facing-{figure.facing.name}" data-row={layer.row}>
    if figure.kind == :stall {
      <StallSlice stall={figure} row={layer.row}/>
    } else {
      <g transform={footing(figure)}><Visitor figure={figure}/></g>
    }
  </g>
}

fn footing(figure: Figure) -> Text { stand(F64(figure.cell.column), F64(figure.cell.row)) }

view Visitor(figure: Figure) {
  outfit = Outfit(figure.look)
  pose: Pose = match figure.kind {
    :walker => :walking
    :talker if figure.facing == :right => :talking
    else => :standing
  }

  // Now and then, a walker who's seen from the side is a goat.
  if pose == :walking and figure.look % 11 == 0 and figure.facing is :left | :right {
    <Goat facing={figure.facing}/>
  } else {
    <Person outfit={outfit} pose={pose} facing={figure.facing}/>
  }
}
