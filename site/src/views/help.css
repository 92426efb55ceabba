.help { width: min(36rem, 100vw - 2rem); background: var(--panel) }
h2 { outline: none; font-family: var(--font-heading); font-size: 1.5rem }
ul { display: grid; gap: 0.4rem; padding: 0; list-style: none }
li { display: flex; align-items: center; gap: 0.75rem; margin: 0 }
li :global(canvas) { flex: none; width: 3rem; height: 3rem }
