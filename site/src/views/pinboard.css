/* It stays in view for as long as any of the inspector is. */
.pinboard {
  position: sticky;
  top: 0;
  z-index: 1;
  display: flex;
  flex-wrap: wrap;
  align-items: center;
  gap: 0.2rem 0.4rem;
  padding: 0.3rem 0.6rem 0.3rem 1rem;
  border-bottom: 1px solid var(--rule);
  background: var(--sheet);
  outline: none;
}

p { flex: 1 1 20rem; margin: 0; font-size: 0.85rem }
.invitation { color: var(--muted-foreground) }
.summary { font-variant-numeric: tabular-nums }
.gained { color: var(--success) }
.lost { color: var(--destructive) }
.buttons { display: flex; flex-wrap: wrap; gap: 0.2rem; margin-inline-start: auto }

/* Here some summaries take two lines, and the brows would move as a drag changed the numbers. */
@media (max-width: 22rem) {
  .summary { min-height: 2lh }
}
