@import "stet/look";
@palette { color: #e8833a; gray: cool }

:root {
  --font-heading: "Iowan Old Style", "Palatino Linotype", Palatino, Georgia, serif;
  --glass: rgb(16 22 42 / 0.72);
}

html, body { height: 100%; overflow: hidden; background: #35466b; }

canvas {
  position: fixed;
  inset: 0;
  width: 100%;
  height: 100%;
  outline: none;
  touch-action: none;
  cursor: crosshair;
}

/* The words and buttons lie over the picture, and the pointer passes between them. */
.overlay {
  position: fixed;
  inset: 0;
  display: grid;
  grid-template: "tally side" auto ". side" 1fr "foot foot" auto / 1fr auto;
  align-items: start;
  justify-items: start;
  gap: 0.5rem;
  padding: 1rem;
  color: #f4f1ec;
  pointer-events: none;
  user-select: none;
}

.glass { background: var(--glass); border-radius: 0.8rem; backdrop-filter: blur(8px); }

.tally { grid-area: tally; padding: 0.6rem 0.9rem 0.75rem; }
.tally h1 { margin: 0; font-size: 1.25rem; font-weight: 400; font-style: italic; }
.tally p { margin: 0.1rem 0 0.4rem; font-size: 0.85rem; font-variant-numeric: tabular-nums; }
.tally progress { display: block; width: 100%; height: 3px; }

.foot { grid-area: foot; justify-self: center; display: grid; justify-items: center; gap: 0.5rem; }
.hint { margin: 0; padding: 0.35rem 0.8rem; font-size: 0.85rem; text-align: center; }
.tools { display: flex; gap: 0.15rem; padding: 0.3rem; pointer-events: auto; }
.tools button { color: inherit; }

.notice { position: fixed; inset: 40% 1rem auto; color: white; text-align: center; }

@media (max-width: 36rem) {
  .overlay { padding: 0.5rem; }
  .tally h1 { font-size: 1.05rem; }
}
