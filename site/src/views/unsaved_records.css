.unsaved {
  position: fixed;
  inset: auto 1rem 1rem;
  z-index: 2;
  display: flex;
  gap: 1rem;
  width: fit-content;
  margin: 0 auto;
  padding: 0.75rem 1rem;
  border-radius: var(--radius);
  background: var(--foreground);
  color: var(--paper);
}

button { flex: none; color: inherit; text-decoration: underline }
