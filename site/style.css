@import "stet/look";

@palette { color: #a8482a; gray: warm }

:root {
  --paper: #f6eedd;
  --sheet: #fffaf0;
  --ink: #3a2418;
  --font-heading: "Iowan Old Style", "Palatino Linotype", Palatino, Georgia, serif;
}

html, body { background: var(--paper) }

/* The page is as wide as lets the whole picture show without scrolling. */
main {
  display: grid;
  grid-template-columns: minmax(0, 1fr) 15.5rem;
  gap: 0.75rem 1.25rem;
  align-items: start;
  max-width: max(62rem, (100dvh - 8.5rem) * 1.6 + 20.5rem);
  margin: 0 auto;
  padding: 0.9rem 1.25rem;
  background: var(--paper);
  color: var(--ink);
}

main > header {
  grid-column: 1 / -1;
  display: flex;
  flex-wrap: wrap;
  gap: 0.5rem 1rem;
  align-items: center;
  justify-content: space-between;
}

hgroup { display: flex; flex-flow: row wrap; gap: 0 0.9rem; align-items: baseline }
hgroup h1 { margin: 0; font-size: 1.6rem }
hgroup p { margin: 0; font-family: var(--font-heading); font-style: italic }

.toolbar { display: flex; flex-wrap: wrap; gap: 0.25rem }
.toolbar .demonstrate { min-width: 6.5rem; border: 1px solid #dccaa9; background: var(--sheet) }

.sheet {
  padding: 0.6rem;
  border-radius: 3px;
  background: var(--sheet);
  box-shadow: 0 1px 2px #3a241833, 0 10px 28px -12px #3a241866;
}

.sheet footer {
  display: flex;
  gap: 0 1rem;
  justify-content: space-between;
  padding: 0.5rem 0.3rem 0;
  font-family: var(--font-heading);
}

.sheet footer p { margin: 0 }
#remark { font-style: italic }
#tally { white-space: nowrap }

aside { display: grid; gap: 0.9rem; align-items: start }
aside .link { justify-self: start }
aside fieldset { display: grid; gap: 0.3rem; margin: 0; padding: 0; border: 0 }

aside :is(legend, section h2) {
  margin: 0 0 0.3rem;
  padding: 0;
  font: 600 1rem var(--font-heading);
}

/* A choice is a label that stands in for the radio button inside it. */
.choice {
  position: relative;
  display: flex;
  flex-wrap: wrap;
  gap: 0.1rem 0.45rem;
  align-items: center;
  margin: 0;
  padding: 0.45rem 0.6rem;
  border: 1px solid #dccaa9;
  border-radius: var(--radius);
  background: var(--sheet);
}

.choice input { position: absolute; inset: 0; width: 100%; height: 100%; margin: 0; opacity: 0; cursor: pointer }
.choice small { flex-basis: 100%; color: inherit }
.choice:hover { border-color: var(--primary) }
.choice:has(:checked) { border-color: var(--primary); background: var(--primary); color: white }
.choice:has(:focus-visible) { outline: 2px solid var(--ink); outline-offset: 1px }

.brushes { grid-template-columns: 1fr 1fr }
.brushes .choice:first-of-type { grid-column: 1 / -1 }
.skies { grid-template-columns: repeat(3, auto) }
.skies .choice { justify-content: center; padding-inline: 0.3rem }

#easel { position: relative; cursor: crosshair; touch-action: none; user-select: none }
#picture { display: block; width: 100%; pointer-events: none }

/* When nothing points at the square, only someone who uses the keys needs to see the brush. */
#easel:not(:focus-visible) .parked { display: none }

@media (prefers-reduced-motion: no-preference) {
  .figure { animation: arrive 260ms ease-out }
}

@keyframes arrive {
  from { opacity: 0; translate: 0 -16px }
}

@media (max-width: 56rem) {
  main { grid-template-columns: minmax(0, 1fr); padding: 0.6rem }
  .sheet { padding: 0.25rem }
  .sheet footer { flex-direction: column-reverse; justify-content: start; min-height: 4.4rem }
  aside { grid-template-columns: repeat(auto-fit, minmax(15rem, 1fr)) }
}

/* A finger on the picture paints, so on a phone that's turned sideways, leave a margin to scroll by. */
@media (max-height: 30rem) {
  .sheet { justify-self: center; width: min(100%, 140svh) }
}
