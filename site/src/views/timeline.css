.timeline {
  grid-area: replay;
  align-self: start;
  box-sizing: border-box;
  width: 100%;
  display: grid;
  grid-template: repeat(4, 2rem) / 2rem 11.5rem minmax(0, 1fr) 5.6rem;
  align-items: center;
  column-gap: 0.5rem;
  padding: 0.45rem 0.75rem;
}

p { margin: 0; white-space: nowrap }
small, .key, .doing, .clock { color: var(--muted-foreground); font-size: 0.8rem }
.portrait { width: 2rem; height: 2rem }

.transport { grid-area: 1 / 1 / 2 / 3; display: flex; gap: 0.15rem }
.transport button:first-child { width: 5.6rem }
.key { grid-area: 1 / 3; display: flex; align-items: center; gap: 0.3rem }
.key { --head: linear-gradient(90deg, #f97b16 33%, #1f8fff 0 67%, #a349ec 0) }
.key i { width: 1.1rem; height: 0.6rem; border-radius: 3px; background-color: var(--edge) }
.key i:not(:first-child) { margin-inline-start: 0.6rem }
.clock { grid-area: 1 / 4; font-variant-numeric: tabular-nums }

.head { grid-column: 1 / -1; display: grid; grid-template-columns: subgrid; align-items: center }
.dash { grid-row: 2 }
.hunch { grid-row: 3 }
.snuffle { grid-row: 4 }
.doing.pulling { color: var(--foreground); font-weight: 600 }

.lane { position: relative; height: 0.95rem; overflow: hidden; border-radius: 5px; background: var(--edge) }
.lane > * { position: absolute; inset-block: 0 }
.stale .lane i { opacity: 0.55 }
.unseen { right: 0; background: color-mix(in srgb, var(--edge) 35%, var(--panel)) }
:is(.lane, .key) i.pulling { background: var(--head) }
:is(.lane, .key) i.blocked { background: repeating-linear-gradient(135deg, #316f3f 0 3px, #bfe0a0 3px 6px) }

/* The slider lies over all three lanes, and its thumb is the line that crosses them. */
.scrubber {
  grid-area: 2 / 3 / 5 / 4;
  z-index: 1;
  width: calc(100% + 3px);
  max-width: none;
  height: 100%;
  margin: 0 -1.5px;
  border-radius: 0;
  appearance: none;
  background: none;
  cursor: ew-resize;
}

.scrubber::-webkit-slider-runnable-track { height: 6rem; background: none }
.scrubber::-moz-range-track, .scrubber::-moz-range-progress { background: none }

.scrubber::-webkit-slider-thumb {
  width: 3px;
  height: 6rem;
  margin: 0;
  border: 0;
  border-radius: 2px;
  appearance: none;
  background: var(--foreground);
  box-shadow: none;
}

.scrubber::-moz-range-thumb { width: 3px; height: 6rem; border: 0; background: var(--foreground) }

@media (max-width: 66rem) {
  .timeline { grid-template-columns: 2rem 3.4rem minmax(0, 1fr) 5rem; column-gap: 0.35rem }
  .transport { grid-column-end: 4 }
  .key, .timeline:has(.scrubber) small, .timeline:not(:has(.scrubber)) .lane { display: none }

  /* Until there's a throw, what each head is for takes the place of his lane. */
  .timeline:not(:has(.scrubber)) .head p { grid-column: span 2; display: grid; line-height: 1 }
}
