.inspector {
  display: grid;
  grid-template-columns: minmax(0, 9fr) minmax(0, 10fr) minmax(0, 11fr);
  gap: 0.5rem 1.1rem;
  padding: 0.6rem 1rem 0.8rem;
}

.heading { grid-column: 1 / -1; display: flex; flex-wrap: wrap; align-items: center; gap: 0.2rem 0.4rem }
.heading input { width: 9rem; font-weight: bold }
.impression { flex: 1 1 11.5rem; white-space: nowrap; margin: 0 0.4rem }

fieldset { display: grid; align-content: start; gap: 3px; min-width: 0; margin: 0; padding: 0; border: 0 }
legend { margin: 0 0 0.3rem; padding: 0; color: var(--muted-foreground); font-size: 0.76rem; font-weight: normal }

.look, .exit { display: grid; align-items: center; gap: 0.45rem; min-height: 1.7rem; margin: 0 }
.look { grid-template-columns: 5.6rem 1fr 1.5rem }
.look button { min-height: 0; height: 1.7rem; padding: 0 }
.strongest button { background: var(--tone); color: var(--ink); font-weight: bold }
.note { grid-column: span 2; font-size: 0.72rem }
.strength { text-align: end; font-variant-numeric: tabular-nums }

.meter { position: relative; height: 10px; border-radius: 5px; background: color-mix(in srgb, var(--rule) 60%, transparent) }
.fill { display: block; height: 100%; border-radius: inherit; background: var(--tone) }
.mark { position: absolute; top: -3px; width: 2px; height: 16px; background: var(--muted-foreground) }

.exit > span { flex: 0 0 6.3rem }
.exit { display: flex; flex-flow: row nowrap; font-size: 0.85rem; font-weight: normal; white-space: nowrap }
.exit select { flex: 1; width: 0; margin: 0; min-height: 0; height: 1.7rem; padding-block: 0; font-size: 0.85rem }
.unused select { color: var(--muted-foreground); border-color: var(--rule) }

@media (max-width: 620px) {
  .inspector { grid-template-columns: minmax(0, 1fr) }
}

@media (pointer: coarse) {
  .look button, .exit select { height: 2.3rem }
}

@media (forced-colors: active) {
  .meter { forced-color-adjust: none; background: Canvas; outline: 1px solid CanvasText }
  .fill { background: Highlight }
  .mark { background: CanvasText; outline: 1px solid Canvas }
}
