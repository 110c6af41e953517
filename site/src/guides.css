.guides {
  position: absolute;
  inset: 0;
  width: 100%;
  fill: none;
  stroke-linecap: round;
  stroke-linejoin: round;
  pointer-events: none;

  /* With a layer of its own, moving the brush doesn't repaint the crowd. */
  will-change: transform;
}

.stalls { stroke: #c9372c }
.walkers { stroke: #24407e }
.groups { stroke: #12807a }
.eraser, .sand, .turn { stroke: white }
.lane { stroke: #6b3f24 }

.hints path { opacity: 0.5 }
.hints text { fill: #6b3f24; font: italic 36px var(--font-heading); text-anchor: middle }

.tracing { fill: #fffaf066 }
.verge { stroke: white; stroke-width: 11 }
.ways { stroke: #12807a; stroke-width: 5 }
.entrance { fill: white; stroke: #12807a; stroke-width: 6 }

.tip { fill: #ffffff44; stroke: white; stroke-width: 4 }
.tip.down { fill: #ffffffaa }
.trail { stroke-width: 26; stroke-opacity: 0.25 }
.trail.drying { stroke-opacity: 0; transition: stroke-opacity 500ms }
.skipped { fill: #ffffff99; stroke: #c9372c; stroke-width: 4; stroke-dasharray: 8 8 }

@media (max-width: 36rem) {
  .hints text { font-size: 54px }
}
