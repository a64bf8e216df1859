@import "stet/look";

@palette { color: #f6cd55 }

:root {
  --font-heading: "Iowan Old Style", "Palatino Linotype", Palatino, Georgia, serif;
  --radius: 10px;
  --butter: #f6cd55;
  --cream: #fbf3dc;
  --faint: #a9c4c4;
  --alarm: #ff9478;
  --panel: #0b2329;
  --line: #ffffff1f;
}

body {
  color: var(--cream);
  background: #10323a;
}

/* On a wide screen everything fits the window, and the picture takes the room that's left. */
main {
  display: grid;
  grid-template: auto minmax(0, 1fr) / minmax(0, 1fr) clamp(21.5rem, 25vw, 30rem);
  gap: 0.75rem 1rem;
  max-width: 100rem;
  height: 100dvh;
  min-height: 36rem;
  margin: 0 auto;
  padding: 0.75rem 1rem 1rem;
  color: inherit;
  background: none;
}

main > header {
  grid-column: 1 / -1;
  display: flex;
  flex-wrap: wrap;
  align-items: center;
  gap: 0.5rem;
}

h1 {
  margin: 0 auto 0 0;
  font-size: 1.75rem;
  font-weight: 500;
}

h1 em { color: var(--butter) }

#stopwatch {
  margin: 0;
  color: var(--faint);
  font-variant-numeric: tabular-nums;
}

#stopwatch b { color: var(--cream) }

main > header label { margin-inline: 0.75rem }

button:not(.primary, .segmented *) {
  border-color: var(--line);
  color: var(--cream);
  background: #ffffff12;

  &:hover:enabled { background: #ffffff26 }
}

h2 {
  margin: 0;
  font-size: 1.1rem;
  font-weight: 500;
}

h2 small {
  margin-left: 0.25rem;
  color: var(--faint);
  font: 0.8rem var(--font-sans);
  font-variant-numeric: tabular-nums;
}

.stove {
  display: flex;
  flex-direction: column;
  overflow: hidden;
  border-radius: 1rem;
  background: radial-gradient(ellipse at 38% 30%, #33747a, #1c4b54 55%, #143a43);
}

.picture {
  position: relative;
  flex: 1;
  display: grid;
  place-items: center;
  container-type: size;
}

.picture canvas {
  grid-area: 1 / 1;
  width: min(100cqw, 100cqh * 960 / 660);
  height: auto;
  touch-action: none;
  user-select: none;
}

#worktop { cursor: crosshair }
#worktop.pointing { cursor: pointer }

.controls {
  display: flex;
  flex-wrap: wrap;
  justify-content: space-between;
  gap: 0.75rem 1rem;
  padding: 0.75rem 1rem 1rem;
  background: var(--panel);
}

.pouring {
  min-width: 18.5rem;
  outline: none;
}

.controls h2 { margin-bottom: 0.4rem }

.segmented { background: #ffffff12 }

.segmented [aria-pressed="true"] {
  color: #2b2100;
  background: var(--butter);
}

aside {
  display: flex;
  flex-direction: column;
  gap: 0.75rem;
  overflow-y: auto;
}

aside > section {
  padding: 0.8rem 1rem 1rem;
  border-radius: 1rem;
  background: var(--panel);
  font-variant-numeric: tabular-nums;
}

.bar {
  position: relative;
  display: flex;
  height: 0.4rem;
  border-radius: 1rem;
  background: var(--line);
}

.bar > div {
  border-radius: inherit;
  background: var(--tint, var(--butter));
}

dialog {
  color: var(--cream);
  background: var(--panel);
}

dialog h2 { font: 500 1.6rem var(--font-heading) }

dialog.served { text-align: center }
.served p { margin-top: 0.4rem }
.faults {
  display: flex;
  flex-wrap: wrap;
  justify-content: center;
  gap: 0.4rem;
  padding: 0;
}

.faults li { margin: 0; font-size: 0.9rem }

.served .row { justify-content: center }

dialog.help {
  display: flex;
  flex-wrap: wrap;
  gap: 1.5rem 2.5rem;
  width: min(56rem, 100vw - 2rem);
  max-width: none;
}

.help section { margin: 0 }
.help section:first-child { flex: 1 24rem }
.help section:last-child { width: 12rem }
.help h2 { outline: none }
.help p { margin-block: 0.8rem }

/* This lets the four groups of buttons share one row at 1280 pixels. */
@media (min-width: 56rem) {
  .controls { column-gap: 0.5rem }
  .pouring { min-width: 17.5rem }
  .seasoning { min-width: 12rem }
  .segmented button { padding-inline: 0.6rem }
}

/* On a narrow screen it's one column that scrolls, with the bowl, its buttons and its stage together at the top. */
@media (max-width: 56rem) {
  main {
    grid-template: none / minmax(0, 1fr);
    height: auto;
    padding: 0.5rem;
  }

  .picture {
    flex: none;
    height: min(68vw, 80svh);
  }
}

@media (max-width: 36rem) {
  h1 { font-size: 1.4rem }
  main > header { gap: 0.4rem }
  main > header label { margin: 0 auto 0 0 }
  main > header button:not(.icon) svg, .controls svg { display: none }
  #stopwatch { flex: 1 0 calc(100% - 14rem); font-size: 0.75rem; text-align: right }
  .controls { gap: 0.5rem; padding: 0.5rem 0.6rem 0.7rem }
  .controls h2 { font-size: 1rem }
  .pouring { flex: 100% }
  .pouring .segmented { display: flex }
  .pouring .segmented button { flex: 1 }
  .seasoning { flex: 100%; display: flex; align-items: center; justify-content: space-between }
  .seasoning h2 { margin: 0 }
  .seasoning .row { flex: none }
}

/* A short, wide window has room to put the magnifier's figures beside its lens. */
@media (min-width: 78rem) and (max-height: 46rem) {
  main { grid-template-columns: minmax(0, 1fr) min(40vw, 36rem) }
}
