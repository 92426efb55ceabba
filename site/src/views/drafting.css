header { display: flex; align-items: center; justify-content: space-between; gap: 0.5rem }
h2 { font-family: var(--font-heading); font-size: 1.4rem }
footer { display: flex; flex-wrap: wrap; align-items: center }
footer button { padding-inline: 0.4rem }
.share { margin-inline-start: auto }

@media (max-width: 52rem) {
  h2 { font-size: 1.15rem }
  p { font-size: 0.875rem }
}
