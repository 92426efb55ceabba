nav { display: flex; gap: 0.3rem }

nav button {
  display: flex;
  flex-direction: column;
  align-items: center;
  justify-content: center;
  gap: 0.15rem;
  min-width: 2.35rem;
  height: 2.5rem;
  padding: 0;
  border: 1px solid var(--edge);
  border-radius: 10px;
  background: var(--panel);
  font-weight: 700;
  line-height: 1;
}

nav .word { padding-inline: 0.6rem }
nav button:hover { border-color: var(--primary) }
nav button[aria-current="true"] { border-color: transparent; background: var(--primary); color: var(--primary-foreground) }

.pips { display: flex; gap: 2px }
.pips i { width: 6px; height: 6px; border-radius: 50%; background: color-mix(in srgb, currentColor 18%, transparent) }
.pips .earned { background: #ffc21a; box-shadow: 0 0 0 1px #8a5a00 }

footer { gap: 0.25rem 0 }
footer :global(.hint) { order: -1; width: 100%; color: var(--primary-text); font-weight: 600 }
.best { width: 100%; color: var(--muted-foreground) }

@media (max-width: 57rem) {
  nav button { min-width: 1.8rem }
}

@media (max-width: 52rem) {
  nav { order: 1; width: 100%; gap: 0.2rem; margin-bottom: 0.5rem }
  nav button { flex: 1; min-width: 0 }
  nav .word { flex: none; padding-inline: 0.3rem; font-size: 0.8rem }
}

@media (max-width: 26rem) {
  .pips { gap: 1px }
  .pips i { width: 4px; height: 4px }
}
