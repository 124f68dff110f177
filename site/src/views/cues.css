.cue-icon {
  display: inline-grid;
  flex: none;
  place-items: center;
  width: 1.25em;
  height: 1.25em;
  border-radius: 50%;
  background: var(--tone);
  color: var(--ink);
  vertical-align: -0.08em;
}

.cue-icon :global(svg) { width: 0.86em; height: 0.86em }

dl { display: grid; grid-template-columns: auto 1fr; gap: 0.35rem 0.9rem; margin: 0; font-size: 0.85rem }
dt { color: inherit; font-weight: bold; white-space: nowrap }
dd { margin: 0; color: var(--muted-foreground) }
