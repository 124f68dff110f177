header { display: flex; flex-wrap: wrap; align-items: baseline; gap: 0 0.7rem; padding: 0.7rem 1rem }
h2 { margin: 0; font-size: 1.15rem }
p { margin: 0 }
header p, .reading { color: var(--muted-foreground); font-size: 0.82rem }
.nothing-yet { padding: 0 1rem 1rem; color: var(--muted-foreground) }
.key { display: flex; flex-wrap: wrap; gap: 0.2rem 0.55rem; margin: 0; padding: 0; font-size: 0.75rem; list-style: none }
.key li { margin: 0; line-height: 1.3 }
ol { margin: 0; padding: 0; list-style: none }

.moment {
  position: relative;
  display: grid;
  grid-template-columns: 4.1rem 1fr;
  align-items: start;
  gap: 0.85rem;
  margin: 0;
  padding: 0.65rem 1rem;
  border-top: 1px solid var(--rule);
}

.moment:hover, .current { background: color-mix(in srgb, var(--rule) 30%, transparent) }
.current { box-shadow: inset 3px 0 var(--foreground) }

/* The button's overlay makes the whole row clickable. */
button { position: static; display: grid; gap: 0.2rem; padding: 0; text-align: center }
button::after { content: ""; position: absolute; inset: 0 }
button svg { width: 4.1rem; height: auto }

.verdict { font-size: 0.78rem; font-weight: bold; color: var(--warning) }
[data-verdict=touched] .verdict { color: var(--success) }
[data-verdict=puzzled] .verdict { color: var(--muted-foreground) }
[data-verdict=hurt] .verdict, [data-verdict=hurt] .advice { color: var(--destructive) }

.sentence { margin-bottom: 0.3rem; font: 1.05rem/1.6 var(--font-heading); overflow-wrap: anywhere }
.spoken, .key li { border-bottom: 5px solid var(--tone) }
.spoken.faint, .key .faint { border-color: color-mix(in srgb, var(--tone) 50%, transparent) }
.advice { font-size: 0.82rem; overflow-wrap: anywhere }
.pinned { display: flex; align-items: center; gap: 0.5rem; margin-top: 0.3rem; font-size: 0.82rem }
.pinned svg { flex: none; width: 2.6rem }

/* Beside the editor, the rows scroll by themselves, so any of them can be next to the brows. */
@media screen and (min-width: 1021px) {
  ol { max-height: max(18rem, 100vh - 43rem); overflow-y: auto }
  ol:has(li) { border-top: 1px solid var(--rule) }
  .moment:first-child { border-top: 0 }

  /* A row that's scrolled to has room under it, since an edit may add advice or the pinned face. */
  .moment { scroll-margin-bottom: 6rem }
  ol:has(li + li + li) { padding-bottom: 6rem }
}

/* An underline keeps its color, which is all that it has to tell. Its word doesn't. */
@media (forced-colors: active) {
  .spoken, .key li { forced-color-adjust: none; color: CanvasText }
  .spoken > :global(*) { forced-color-adjust: auto }
  .current { outline: 3px solid Highlight; outline-offset: -3px }
}
