@import "stet/look";

@palette { color: #f2b84b; gray: cool }

:root {
  --space: #050710;
  --surface: #0b0f1d;
  --line: #1e2439;
  --ink: #e8ebf7;
  --faint-ink: #98a1bf;
  --alarm: #ff5f6d;
  --font-heading: "Iowan Old Style", "Palatino Linotype", Palatino, Georgia, serif;
}

/* Stet's controls take their colors from these. */
.app {
  --background: var(--space);
  --muted: #171d33;
  --accent: #1e2642;
  --border: var(--line);
}

/* These match the colors that the canvases are painted in. */
.star-dwarf { --daylight: #ffb268 }
.star-sun { --daylight: #ffde78 }
.star-giant { --daylight: #d0eeff }
.mark-undecided { --panel: #4e6096 }
.mark-solid { --panel: #090c17 }
.mark-open { --panel: var(--daylight) }

body { background: var(--space); color: var(--ink) }

.app {
  display: grid;
  grid-template:
    "header header header" auto
    "planets stage instruments" minmax(0, 1fr)
    / 19.5rem minmax(0, 1fr) clamp(17rem, 24vw, 26rem);
  height: 100dvh;
  min-height: 36rem;
  background: var(--space);
  color: var(--ink);
}

.app > header {
  grid-area: header;
  display: flex;
  align-items: center;
  gap: 0.5rem 1rem;
  padding: 0.6rem 1rem;
  border-bottom: 1px solid var(--line);
  background: var(--surface);
}

h1 { margin: 0 auto 0 0; font-size: 1.35rem; font-weight: 500; letter-spacing: 0.01em }

.stage { grid-area: stage; display: grid; grid-template: minmax(0, 1fr) auto / minmax(0, 1fr) }

.board {
  display: block;
  width: 100%;
  height: 100%;
  min-height: 0;
  touch-action: none;
  cursor: grab;
}

.board.can-mark { cursor: pointer }
.globe, .sky { grid-area: 1 / 1 }
.sky { width: 100%; height: 100%; min-height: 0; pointer-events: none }

.instruments {
  grid-area: instruments;
  display: grid;
  grid-auto-rows: minmax(0, 1fr);
  border-left: 1px solid var(--line);
  background: var(--surface);
}

.instruments figure {
  display: grid;
  grid-template: auto minmax(0, 1fr) / minmax(0, 1fr);
  gap: 0.25rem;
  margin: 0;
  padding: 0.75rem 1rem;
}

figcaption { order: -1; margin: 0; color: var(--faint-ink); font-size: 0.8rem }

/* A link's question hangs from the top, to leave the marks that it asks about in view. */
dialog.confirm { margin-top: 0.5rem; border: 1px solid var(--line); background: #12172b }
.confirm-buttons button { min-height: 2.75rem }

/* A notice goes under the planets, where it covers no panel. */
@media (width >= 66rem) {
  .toasts { --toasts-inset: auto auto 1rem 1rem }
}

/* On a tablet, the planets become a row that scrolls sideways above the shell. */
@media (width < 66rem) {
  .app {
    grid-template:
      "header header" auto
      "planets planets" auto
      "stage instruments" minmax(0, 1fr)
      / minmax(0, 1fr) 16rem;
  }

  h1 { font-size: 1.1rem }
  .help-button span, .logbook-button span { display: none }
}

/* On a phone, the ring and the map go below the shell. */
@media (width < 48rem) or ((width < 66rem) and (orientation: portrait)) {
  .app {
    grid-template: "header" auto "planets" auto "stage" auto "instruments" auto / minmax(0, 1fr);
    align-content: start;
    height: auto;
    min-height: 100dvh;
  }

  .stage { grid-template-rows: min(100vw, 50dvh) auto }

  .instruments {
    grid-template-columns: repeat(auto-fit, minmax(17rem, 1fr));
    grid-auto-rows: 21rem;
    border-top: 1px solid var(--line);
    border-left: none;
  }
}

@media (width < 48rem) {
  .app > header { flex-wrap: wrap; gap: 0.25rem; padding: 0.4rem 0.5rem }
  h1 { flex: 1 0 6rem; padding-left: 0.25rem; font-size: 1rem; line-height: 1.1 }
  .help-button, .logbook-button { width: 2rem; min-width: 0; padding-inline: 0 }
}
