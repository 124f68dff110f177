/* The picture is inline, since a browser reads a block as a break in the text around it. */
.cue-icon {
  display: inline-block;
  flex: none;
  padding: 0.195em;
  line-height: 0;
  border-radius: 50%;
  background: var(--tone);
  color: var(--ink);
  vertical-align: -0.08em;
}

.cue-icon :global(svg) { display: inline; width: 0.86em; height: 0.86em; vertical-align: baseline }

/* A space here would be read, or copied, as part of the story. */
.cue-word .cue-icon { margin-inline-end: 0.2em }

dl { display: grid; grid-template-columns: auto 1fr; gap: 0.35rem 0.9rem; margin: 0; font-size: 0.85rem }
dt { color: inherit; font-weight: bold; white-space: nowrap }
dd { margin: 0; color: var(--muted-foreground) }
