.toolbox { grid-area: replay; align-self: start; display: grid; gap: 0.4rem; box-sizing: border-box; width: 100%; padding: 0.6rem 0.75rem }
.segmented { display: flex; width: 100% }
.segmented button { flex: 1; flex-direction: column; gap: 0.15rem; min-width: 0; height: 3rem; padding: 0; font-size: 0.8rem }
.advice { margin: 0 }
small { font-variant-numeric: tabular-nums }

@media (max-width: 52rem) {
  .toolbox { padding-inline: 0.5rem }
  .segmented button { font-size: 0.7rem }
  .advice { min-height: 2lh; font-size: 0.875rem }
}
