@import "stet/look";

@palette { color: #a8482a; gray: warm }

:root {
  --paper: #f6eedd;
  --sheet: #fffaf0;
  --ink: #3a2418;
  --font-heading: "Iowan Old Style", "Palatino Linotype", Palatino, Georgia, serif;
}

html, body { background: var(--paper) }

/* The page is as wide as lets the whole picture show without scrolling. */
main {
  display: grid;
  grid-template-columns: minmax(0, 1fr) 15.5rem;
  gap: 0.75rem 1.25rem;
  align-items: start;
  max-width: max(62rem, (100dvh - 9.5rem) * 1.6 + 20.5rem);
  margin: 0 auto;
  padding: 0.9rem 1.25rem;
  background: var(--paper);
  color: var(--ink);
}

main > header {
  grid-column: 1 / -1;
  display: flex;
  flex-wrap: wrap;
  gap: 0.5rem 1rem;
  align-items: center;
  justify-content: space-between;
}

hgroup { display: flex; flex-flow: row wrap; gap: 0 0.9rem; align-items: baseline }
hgroup h1 { margin: 0; font-size: 1.6rem }
hgroup p { margin: 0; font-family: var(--font-heading); font-style: italic }

.sheet {
  padding: 0.6rem;
  border-radius: 3px;
  background: var(--sheet);
  box-shadow: 0 1px 2px #3a241833, 0 10px 28px -12px #3a241866;
}

#easel { position: relative; cursor: crosshair; touch-action: none; user-select: none }
#picture { display: block; width: 100% }

@media (prefers-reduced-motion: no-preference) {
  .figure { animation: arrive 260ms ease-out }
}

@keyframes arrive {
  from { opacity: 0; translate: 0 -16px }
}

@media (max-width: 56rem) {
  main { grid-template-columns: minmax(0, 1fr); padding: 0.6rem }
  .sheet { padding: 0.25rem }
}
