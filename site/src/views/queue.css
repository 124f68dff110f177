.queue { display: flex; gap: 0; margin: 0; padding: 0 }
.queue :global([role=tab]) { flex: 1; min-width: 0; height: 2.85rem; margin: 0; padding: 0 0.3rem; border-radius: 0 }

.portrait { display: grid; align-items: center; gap: 0 0.45rem; line-height: 1.15; text-align: start }
.who, .standing { grid-column: 2 }
.portrait svg { grid-row: span 2; width: 2.1rem; height: 2.1rem; border-radius: 50%; background: var(--rule) }
.who { font-weight: bold }
.standing { font-variant-numeric: tabular-nums }
.standing[data-verdict=hurt] { color: var(--destructive) }
.standing[data-verdict=touched] { color: var(--success) }

.farewell { display: flex; flex-wrap: wrap; align-items: center; justify-content: center; gap: 0.2rem 0.9rem }
.farewell button { font: 600 0.9rem var(--font-sans) }

/* The chosen visitor is highlighted, and has to be written in the color that goes with that. */
@media (forced-colors: active) {
  .standing, .standing[data-verdict] { color: inherit }
}
