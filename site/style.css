@import "stet/look";

@palette { color: #2f7a45; gray: warm }

:root {
  --font-heading: "Iowan Old Style", "Palatino Linotype", Palatino, Georgia, "Liberation Serif", serif;
  --radius: 10px;
  --paper: light-dark(#f7f0df, #1b211b);
  --panel: light-dark(#fffcf4, #262e25);
  --edge: light-dark(#e2d6b9, #3a4538);
}

html, body { background: var(--paper) }

/* The garden is as large as it can be while the replay under it stays on the screen. */
.game {
  --stage-width: max(34rem, (100dvh - 14.75rem) * 900 / 640);
  box-sizing: border-box;
  max-width: calc(var(--stage-width) + 23rem);
  margin-inline: auto;
  padding: 0 1rem 0.75rem;
}

.game > header {
  display: flex;
  flex-wrap: wrap;
  align-items: center;
  gap: 0.25rem 1rem;
  min-height: 4rem;
}

hgroup { flex: 1; display: block; margin: 0 }
hgroup p { margin: 0; color: var(--muted-foreground) }
h1 { margin: 0; font-size: 1.5rem; line-height: 1.1 }

.tools { display: flex }

main {
  display: grid;
  grid-template: "stage side" auto "replay side" 1fr / minmax(0, 1fr) 20rem;
  gap: 0.75rem 1rem;
}

aside { grid-area: side; display: flex; flex-direction: column; gap: 0.75rem }

aside > section { display: flex; flex-direction: column; gap: 0.6rem; padding: 0.85rem 1rem }

main section {
  border: 1px solid var(--edge);
  border-radius: 14px;
  background: var(--panel);
}

aside :is(h2, p) { margin: 0 }

/* A finger on the garden aims and can't scroll, so the garden must never fill the window. */
.stage {
  grid-area: stage;
  display: grid;
  width: min(100%, (100svh - 3rem) * 900 / 640);
  margin-inline: auto;
  overflow: hidden;
  border-radius: 14px;
  box-shadow: 0 2px 10px rgb(40 50 20 / 0.25);
}

.stage canvas { grid-area: 1 / 1; width: 100%; aspect-ratio: 900 / 640 }
.stage:has(:focus-visible) { outline: 3px solid var(--primary); outline-offset: 2px }
#garden { cursor: crosshair; touch-action: none; outline: none }

/* The panel that introduces a garden, or the draft. */
.brief h2 { font-family: var(--font-heading); font-size: 1.4rem }
.brief footer { display: flex; flex-wrap: wrap; align-items: center }
.brief footer button { padding-inline: 0.4rem }

.controls .segmented { display: flex; width: 100% }
.controls .segmented button { flex: 1 }
.controls small { margin-top: -0.25rem }

.curve { display: grid; grid-template-columns: auto 1fr 3.6rem; align-items: center; gap: 0.6rem }
.curve input { min-width: 0; width: 100% }
.curve span { text-align: end; font-variant-numeric: tabular-nums }

.throw { min-height: 2.9rem; font-size: 1.15rem; font-weight: 700 }

@media (max-width: 52rem) {
  .game { padding-inline: 0.5rem }
  .game > header { padding-top: 0.5rem; column-gap: 0 }
  h1 { font-size: 1.25rem }
  hgroup p { font-size: 0.75rem }
  main { display: flex; flex-direction: column; gap: 0.5rem }
  aside > section { gap: 0.4rem; padding: 0.6rem 0.75rem }
  .brief { order: -1 }
  .brief h2 { font-size: 1.15rem }
  .brief > p { font-size: 0.875rem }
  .scorecard { order: 1 }
  aside { display: contents }
}
