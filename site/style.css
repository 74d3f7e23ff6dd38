@import "stet/look";
@palette { color: #e8833a; gray: cool }

:root {
  --font-heading: "Iowan Old Style", "Palatino Linotype", Palatino, Georgia, serif;
  --glass: rgb(16 22 42 / 0.72);
  --gold: #ffd66b;
}

html, body { height: 100%; overflow: hidden; background: #35466b; }

canvas {
  position: fixed;
  inset: 0;
  width: 100%;
  height: 100%;
  outline: none;
  touch-action: none;
  cursor: crosshair;
}

/* The words and buttons lie over the picture, and the pointer passes between them. */
.overlay {
  position: fixed;
  inset: 0;
  display: grid;
  grid-template: "tally side" auto ". side" 1fr "foot foot" auto / 1fr auto;
  align-items: start;
  justify-items: start;
  gap: 0.5rem;
  padding: 1rem;
  color: #f4f1ec;
  pointer-events: none;
  user-select: none;
}

.glass { background: var(--glass); border-radius: 0.8rem; backdrop-filter: blur(8px); }

.tally { grid-area: tally; padding: 0.6rem 0.9rem 0.75rem; }
.tally h1 { margin: 0; font-size: 1.25rem; font-weight: 400; font-style: italic; }
.tally p { margin: 0.1rem 0 0.4rem; font-size: 0.85rem; font-variant-numeric: tabular-nums; }
.tally progress { display: block; width: 100%; height: 3px; background: rgb(255 255 255 / 0.2); }
.tally ::-webkit-progress-bar { background: none; }

.diary {
  grid-area: side;
  width: 17.5rem;
  padding: 0.6rem 0.9rem 0.75rem;
  border-top: 3px solid;
  font-size: 0.85rem;
  font-variant-numeric: tabular-nums;
}

.diary header, .diary li, .diary .nerve { display: flex; justify-content: space-between; gap: 0.5rem; }
.diary h2 { margin: 0; font-size: 1.25rem; font-weight: 400; font-style: italic; }
.diary p { margin: 0; color: inherit; font-size: inherit; }
.diary button { margin-right: -0.5rem; color: inherit; pointer-events: auto; }
.diary ul { margin: 0.5rem 0; padding: 0.5rem 0; border-block: 1px solid rgb(255 255 255 / 0.15); list-style: none; }
.diary li { margin: 0; }
.diary b { font-weight: 500; }
.diary span { color: #c3cbe0; }
.diary .present span { color: #a9eab4; }
.diary .legend { color: #c3cbe0; }

/* A little label, for a relative's name or the arrow's distance. */
.names span, .arrow span { translate: -50%; padding: 0 5px; border-radius: 8px; background: var(--glass); color: #f4f1ec; font-size: 11px; line-height: 16px; }

/* labels.stet gives each name 60 by 17 pixels. */
.names { position: fixed; inset: 0; pointer-events: none; user-select: none; }
.names span { position: absolute; }

/* Its corner is the middle of the arrow. arrow.stet gives it 22 pixels on each side, and 30 above and below. */
.arrow { position: fixed; pointer-events: none; user-select: none; }
.arrow > * { position: absolute; }
.arrow svg { inset: -11px; width: 22px; height: 22px; max-width: none; fill: currentColor; stroke: rgb(16 22 42); stroke-width: 1.5; }
.arrow span { top: 13px; font-variant-numeric: tabular-nums; white-space: nowrap; }
.arrow.upward span { top: -29px; }

/* The time left and the feathers won. */
.score { grid-area: side; justify-self: end; display: flex; gap: 1.1rem; padding: 0.5rem 0.9rem; }
.score p { display: flex; align-items: center; gap: 0.35rem; margin: 0; font-size: 1.25rem; font-variant-numeric: tabular-nums; white-space: nowrap; }
.score .urgent { color: #ffab94; }
.report { margin: 0; padding: 0.35rem 1rem; font: italic 1.25rem var(--font-heading); }
.won { color: var(--gold); }

@keyframes swell { 30% { scale: 1.18; text-shadow: 0 0 0.8em var(--gold); } }
@media (prefers-reduced-motion: no-preference) { .won { animation: swell 0.7s ease-out; } }

.foot { grid-area: foot; justify-self: center; display: grid; justify-items: center; gap: 0.5rem; }
.hint { margin: 0; padding: 0.35rem 0.8rem; font-size: 0.85rem; text-align: center; }
.tools { padding: 0.3rem; pointer-events: auto; }
.tools, .tools > div { display: flex; flex-wrap: wrap; justify-content: center; gap: 0.15rem; }
.tools button { color: inherit; }
.tools [aria-pressed=true] { background: var(--gold); color: #1d2238; }

.notice { position: fixed; inset: 40% 1rem auto; color: white; text-align: center; }

dialog h2 { outline: none; }

.ending { width: 24rem; text-align: center; }
.ending p { margin: 0.25rem 0; }
.ending .haul { display: flex; justify-content: center; align-items: center; gap: 0.5rem; font: italic 2.25rem var(--font-heading); }
.ending .won { color: var(--gold); }
.ending footer { display: flex; flex-wrap: wrap; justify-content: center; gap: 0.5rem; margin-top: 1rem; }

@media (max-width: 36rem), (max-height: 25rem) {
  .overlay { padding: 0.5rem; }
  .tally h1, .diary h2 { font-size: 1.05rem; }
  .diary { font-size: 0.75rem; width: 15rem; padding-block: 0.4rem 0.5rem; }
  .diary ul { margin: 0.25rem 0; padding: 0.25rem 0; }
}

/* A phone's buttons are large, and have to fit on one row when it's held sideways. */
@media (max-width: 42rem) {
  .worded button { padding-inline: 0.45rem; }
  .worded svg { display: none; }
}

@media (max-width: 33rem) { .tools:has(.worded > :nth-child(3)) { flex-direction: column; } }

/* A card takes the room of the tally in a narrow window, and a bird's that of the hint in a short one. */
@media (max-width: 36rem) { .overlay:has(.diary, .score) .tally { display: none; } }
@media (max-height: 25rem) { .overlay:has(.diary) .hint { display: none; } }
