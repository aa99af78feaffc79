/* Paper, wood and ink keep their own colors in dark mode, since the game is to judge them. */
:root {
  --paper: #faf5eb;
  --wood: #c69a62;
  --dark-wood: #7a5230;
  --gouges: repeating-linear-gradient(115deg, #0000 0 3px, #5d3a1a38 3px 5px);
}

figure { display: grid; gap: 0.5rem; align-content: start; margin: 0; min-width: 0 }
figcaption { color: var(--muted-foreground); font-size: 0.9rem; text-align: center }

.sheet, .block {
  padding: 5%;
  border-radius: 2px;
  box-shadow: 0 0 0 1px #3b2a1a1f, 0 2px 8px #3b2a1a26;
}
.sheet { background: var(--paper) }
.sheet svg, .block svg { display: block; width: 100%; height: auto }
.sheet rect, .block rect { shape-rendering: crispEdges }
.sheet .stuck { fill: none; stroke: #b3141c; stroke-width: 0.11; stroke-linecap: round }
.sheet .halo { stroke: white; stroke-width: 0.26 }

.block { background: var(--dark-wood); border-radius: 6px }
.block svg { background: var(--gouges), var(--wood); fill: #3f3a38 }

.dab {
  flex: none;
  display: inline-block;
  width: 1.15em;
  height: 1.15em;
  border-radius: 50% 45% 55% 40%;
  box-shadow: inset 0 0 0 1px #0002;
}

/* The bench has the main picture on one side, and all that goes with it on the other. */
.bench {
  display: grid;
  grid-template-columns: minmax(0, 30rem) minmax(0, 1fr);
  gap: 2.5rem;
  align-items: start;
}
.bench h2 { display: flex; gap: 0.6rem; align-items: center; font-size: 1.1rem }
.bench form { gap: 0.75rem }
.bench form > * { margin-block: 0 }
.bench form .row input { flex: 1 1 12rem; width: auto }
.step {
  flex: none;
  display: grid;
  place-items: center;
  width: 1.5rem;
  height: 1.5rem;
  border-radius: 50%;
  background: var(--foreground);
  color: var(--background);
  font: 600 0.8rem var(--font-sans);
}
.pair { display: grid; grid-template-columns: 1fr 1fr; gap: 1.25rem }
.trio { display: grid; grid-template-columns: 1fr 1.35fr 1fr; gap: 1rem; align-items: end }
.trio .preview figcaption { color: var(--foreground); font-weight: 600 }
.ink-choices, .toolbar { --gap: 0.5rem }
.ink-choices [aria-pressed=true] {
  border-color: var(--foreground);
  box-shadow: 0 0 0 1px var(--foreground);
}

.scores {
  display: grid;
  grid-template-columns: repeat(4, auto);
  gap: 1rem;
  margin: 0;
  padding-block: 0.75rem;
  border-block: 1px solid var(--border);
}
.scores dt { color: var(--muted-foreground); font-size: 0.85rem }
.scores dd {
  display: block;
  margin: 0;
  font: 600 1.6rem/1.2 var(--font-heading);
  font-variant-numeric: tabular-nums;
}
.scores small { display: inline; color: var(--muted-foreground); font: 0.85rem var(--font-sans) }
.ink-warning { min-height: 1lh; margin: 0; font-weight: 600 }
.glance h2 { margin: 0 }
.glance > :not(h2) { display: none }

@media (width < 60rem) {
  .bench { grid-template-columns: minmax(0, 36rem); justify-content: center; gap: 1.5rem }
  .trio { gap: 0.5rem }
  .places, .block-side, .carving { gap: 0.5rem }

  /* Its height is fixed, or a warning that came or went would move the block under a finger. */
  .glance {
    position: sticky;
    top: 3.25rem;
    z-index: 2;
    display: grid;
    grid-template: repeat(3, 1.5rem) / minmax(0, 1fr) 4.5rem;
    align-items: center;
    padding-block: 0.25rem;
    background: var(--background);
    white-space: nowrap;
  }
  .glance h2 { overflow: hidden; font-size: 1rem }
  .glance > p { display: block; overflow: hidden; margin: 0; font-size: 0.85rem }
  .glance > .sheet { display: block; grid-area: 1 / 2 / -1; padding: 3px }
  .block-side .cell { scroll-margin-top: 8.5rem }
}

/* The grid that's carved or drawn on. */
.cell-frame {
  padding: 3%;
  border-radius: 8px;
  background: var(--dark-wood);
  box-shadow: 0 2px 8px #3b2a1a40;
}
.cells {
  display: grid;
  grid-auto-rows: 1fr;
  aspect-ratio: 1;
  touch-action: none;
  user-select: none;
}
.cell {
  position: relative;
  width: 100%;
  min-width: 0;
  height: 100%;
  min-height: 0;
  padding: 0;
  border-radius: 0;
  box-shadow: inset -1px -1px 0 #0000001f;
  cursor: crosshair;
  transition: none;
}
.cell:hover { outline: 2px solid #1c1917; outline-offset: -2px }
.cell:focus-visible {
  z-index: 1;
  outline: 2px solid #1c1917;
  outline-offset: 0;
  box-shadow: 0 0 0 4px white;
}
.cell::before, .cell::after { position: absolute; inset: 0; background: center / 80% no-repeat }
.cell.hint::after {
  content: "";
  inset: 36%;
  border-radius: 50%;
  background: #1c1917;
  box-shadow: 0 0 0 1.5px white;
}
.cell.carved { opacity: 1; cursor: not-allowed }
.cell.carved::before { content: ""; background: var(--gouges), var(--wood) }
.cell[aria-checked=true]::before { content: ""; background: var(--gouges), #c69a6280 }
.cell[aria-checked=true]::after, .cell.stuck::after {
  content: "";
  inset: 0;
  border-radius: 0;
  box-shadow: none;
}
.cell[aria-checked=true]::after { background: url(/tick.svg) center / 80% no-repeat }
.cell.cell.stuck::after { background: url(/cross.svg) center / 80% no-repeat }

/* The host's paints and inks. */
.paints { display: grid; grid-auto-flow: column; grid-auto-columns: 1fr; gap: 0.5rem }
.paints > * {
  display: grid;
  gap: 0.35rem;
  justify-content: stretch;
  align-content: start;
  min-width: 0;
  padding: 0;
  color: var(--muted-foreground);
  font-size: 0.8rem;
  font-weight: 400;
  text-align: center;
}
.paints .swatch {
  display: block;
  width: 100%;
  height: 2.25rem;
  padding: 0;
  border: 0;
  border-radius: 4px;
  box-shadow: inset 0 0 0 1px #0003;
  overflow: hidden;
  cursor: pointer;
}
.paints ::-webkit-color-swatch-wrapper { padding: 0 }
.paints ::-webkit-color-swatch { border: 0 }
.paints :is([aria-pressed=true], .chosen) { background: none; color: var(--foreground) }
.paints :is([aria-pressed=true], .chosen) .swatch {
  outline: 2px solid var(--foreground);
  outline-offset: 2px;
}
.toolbar select { width: auto }
.ink-order .dab { margin-inline-end: 0.3rem; vertical-align: -0.2em }
.shelf { display: grid; grid-template-columns: repeat(auto-fill, minmax(8rem, 1fr)); gap: 0.4rem }
.shelf button { justify-content: start }
.examples { --gap: 0.6rem }
.examples p { flex: 0 1 7rem }
.examples button { display: block; width: 4rem; padding: 0 }

/* Whose turn it is, or the verdict. */
.turn-bar {
  padding: 0.5rem 0.9rem;
  border: 1px solid var(--border);
  border-radius: var(--radius);
  background: var(--card);
  --gap: 0.6rem;
}
.turn-bar.mine { border-color: var(--primary) }
.turn-bar.mine strong { color: var(--primary-text) }
.whose-turn { display: grid; flex: 1 1 auto; margin: 0; overflow-wrap: anywhere; line-height: 1.3 }
.whose-turn small { color: var(--muted-foreground) }
.rosette { width: 1.75rem; height: 1.75rem; color: var(--primary-text) }
.ink { display: inline-flex; gap: 0.4rem; align-items: center }
.easel-controls { align-items: end; justify-content: space-between }
.easel-controls label:first-child { flex: 0 1 16rem }

/* The press and a member's trial. */
#places, #pinboard { scroll-margin-top: 4rem }
.places [role=tabpanel] { display: grid; gap: 2rem; padding: 0 }
.places .empty > * { margin-inline: auto }
.places section > header { display: flex; flex-wrap: wrap; gap: 1rem; justify-content: space-between }
.places section h2 { font: 600 1.3rem/1.2 var(--font-heading) }
.trial-controls { --gap: 0.4rem }
.step-card { display: grid; gap: 0.75rem; align-content: start }
.step-card p, .trial-steps li { margin: 0 }

/* The trials that are pinned up. Their summary is at the end of the tabs' row and takes no room, so
   the block doesn't move under a finger when a pin arrives. */
.places { position: relative }
.pin-summary { position: absolute; top: 0; inset-inline-end: 0; height: 2.25rem; font-weight: 600 }
#pinboard:focus { outline: none }
.pins {
  display: grid;
  grid-template-columns: repeat(auto-fill, minmax(min(20rem, 100%), 1fr));
  gap: 1.75rem 2.5rem;
  padding: 0;
  list-style: none;
}
.pins > li {
  display: grid;
  grid-template-columns: 7rem minmax(0, 1fr);
  gap: 0.6rem 1rem;
  align-content: start;
  align-items: start;
  margin: 0;
  overflow-wrap: anywhere;
}
.pins h3, .pins p { margin: 0 0 0.25rem }
.pin-inks { gap: 0.1rem 0.75rem }
.pin-buttons { grid-column: 1 / -1; --gap: 0.2rem }
.stepper { width: 36rem }

/* It stays in view, since the pin may have been far down a long list. */
.put-back {
  position: sticky;
  top: 4rem;
  z-index: 1;
  width: fit-content;
  margin-bottom: 1rem;
  padding: 0.5rem 0.9rem;
  border: 1px solid var(--border);
  border-radius: var(--radius);
  background: var(--card);
}
.put-back p { margin: 0; overflow-wrap: anywhere }

/* The story of a print, or of a trial. */
.layers, .trial-steps {
  display: grid;
  grid-template-columns: repeat(auto-fill, minmax(12rem, 1fr));
  gap: 1.5rem;
  padding: 0;
  list-style: none;
}
.layers li { display: grid; gap: 0.75rem; align-content: start; margin: 0; overflow-wrap: anywhere }
.layers h3 { margin-bottom: 0.25rem }
.layers q, .pins q { display: block; margin-top: 0.35rem; font: italic 1rem/1.35 var(--font-heading) }

@media (width < 36rem) {
  .layers, .trial-steps { grid-template-columns: 1fr; gap: 1rem }
  .layers li, .trial-steps .step-card { grid-template-columns: 6rem 1fr; align-items: start }
  .turn-bar { width: 100%; --gap: 0.4rem }
  .put-back { width: auto; justify-content: space-between }
  .toolbar { --gap: 0.1rem }
  .examples p { flex-basis: 100% }
  .paints > * { font-size: 0.7rem }
}

/* A contrast theme leaves the artwork alone too. Its colors could be any, so each paint and ink has
   a rim, and the chosen ones have the theme's highlight. */
@media (forced-colors: active) {
  .cell-frame, .swatch, .dab { forced-color-adjust: none }
  .cell { border: 0 }
  .dab, .paints .swatch { box-shadow: 0 0 0 1px Canvas, 0 0 0 2px CanvasText }
  .paints > * { padding: 3px; border: 1px solid ButtonText; border-radius: var(--radius) }
  :is(.paints, .ink-choices) :is([aria-pressed=true], .chosen) {
    forced-color-adjust: none;
    border-color: Highlight;
    outline-color: CanvasText;
    background: Highlight;
    color: HighlightText;
    box-shadow: none;
  }
  .paints :is([aria-pressed=true], label) .swatch { outline: none }
  .paints label:has(:focus-visible) { outline: 2px solid CanvasText; outline-offset: 2px }
}
