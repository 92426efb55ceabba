/* The banner lies along the far fence, where little grows, and a drag passes through it. */
.verdict { grid-area: 1 / 1; place-self: start center; z-index: 1; margin: 0.4rem; pointer-events: none }

.verdict > div {
  display: flex;
  align-items: center;
  gap: 0.75rem;
  min-height: 2rem;
  padding: 0.3rem 0.9rem;
  border-radius: 1.5rem;
  background: var(--panel);
  box-shadow: 0 3px 12px rgb(20 40 20 / 0.45);
}

p { margin: 0; font-family: var(--font-heading); font-size: 1.15rem; font-weight: 700; line-height: 1.1 }

button { flex: none; border-radius: 1rem; margin-inline-end: -0.5rem; pointer-events: auto }

.bones { display: inline-flex; flex: none; color: light-dark(#c5b897, #5d6a59) }
.bones span { display: flex }
.bones :global(svg) { width: var(--bone-size, 1.5rem); height: var(--bone-size, 1.5rem) }
.earned { color: light-dark(#8a5a00, #ffd76a) }
.earned :global(svg) { fill: #ffd04d }

@media (prefers-reduced-motion: no-preference) {
  .verdict > div { animation: drop-in 300ms ease-out }
}

@keyframes drop-in { from { opacity: 0; translate: 0 -1.5rem } }

@media (max-width: 36rem), (max-height: 27rem) {
  .verdict > div { gap: 0.4rem; padding-block: 0.1rem; --bone-size: 1.1rem }
  p { font-size: 0.9rem }
}
