// Marks that help with painting. They lie over the picture, and aren't part of it.
import ./brushes
import ./ground { entrances }
import ./keyboard
import ./perspective { height, middle_of, patch, stand, width }
import ./plan
import ./shapes { line }
import ./stroke { Stroke }
import ./studio

pub view Guides() {
  live is_blank = studio.sketch.is_empty() and not studio.is_painting

  <svg class="guides" viewBox="0 0 {width} {height}" aria-hidden="true">
    if plan.shows_ways { <Ways/> }
    if @is_blank and brushes.chosen == :by_pace { <Hints/> }
    if studio.latest_stroke is some(stroke) { <Traces stroke={stroke}/> }
    <ellipse
      class="tip"
      class.parked={studio.brush_at != keyboard.spot}
      class.down={studio.is_painting}
      transform={stand(F64(keyboard.spot.column), F64(keyboard.spot.row))}
      rx="56"
      ry="22"
    />
  </svg>
}

view Hints() {
  <g class="hints">
    <path class="stalls" stroke-width="44" d="M270 640q110 -22 220 -6t220 -8"/>
    <text x="490" y="710">"slowly, for a row of stalls"</text>
    <path
      class="walkers"
      stroke-width="9"
      d="M900 664q200 -10 420 -76M950 682q190 -16 340 -64M990 634q130 -16 250 -50"
    />
    <text x="1130" y="730">"quickly, for walkers"</text>
    <path class="groups" stroke-width="34" d="M734 812h14M796 790h12M852 816h14"/>
    <text x="800" y="884">"dab, for a chatting group"</text>
  </g>
}

// The ways are drawn as if on tracing paper, so that they show even behind the stalls.
view Ways() {
  live lines = plan.routes.map(route => line(route.map(middle_of))).join("")

  <rect class="tracing" width={width} height={height}/>
  <path class="verge" d={@lines}/>
  <path class="ways" d={@lines}/>
  for i, point in entrances.map(middle_of) key i {
    <circle class="entrance" cx={point.x} cy={point.y} r="13"/>
  }
}

view Traces(stroke: Stroke) {
  <path
    class="trail {stroke.mark().name}"
    class.drying={not studio.is_painting}
    d={line(stroke.trail.cells.map(middle_of))}
  />
  for i, figure in stroke.skipped() key i {
    <path class="skipped" d={patch(figure.cell, F64(figure.spread()) + 0.5)}/>
  }
}
