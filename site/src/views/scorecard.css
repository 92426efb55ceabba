ul, ol { margin: 0; padding: 0; list-style: none }
li { margin: 0 }

.counts { display: grid; gap: 0.2rem }
.counts li { display: grid; grid-template-columns: 1fr auto 3.2rem; font-variant-numeric: tabular-nums }
.points { text-align: end; color: var(--muted-foreground) }
.gain { color: light-dark(#25703a, #8fdc9c) }
.loss { color: light-dark(#c0183f, #ff94ab) }

.total { display: flex; align-items: baseline; justify-content: space-between; padding-top: 0.4rem; border-top: 1px solid var(--edge) }
.total b { font-size: 1.5rem; line-height: 1; font-variant-numeric: tabular-nums }

.crossed { display: flex; flex-wrap: wrap; gap: 0.25rem }
.crossed:empty { display: none }
.crossed li { padding: 0.05rem 0.45rem; border-radius: 1rem; color: #33261c; font-size: 0.75rem }
.weed { background: #ffe680 }
.tulip { background: #ffc2cf }
