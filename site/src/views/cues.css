.cue-icon {
  display: inline-grid;
  flex: none;
  place-items: center;
  width: 1.35em;
  height: 1.35em;
  border-radius: 50%;
  background: var(--tone);
  color: var(--ink);
  vertical-align: -0.28em;
}

.cue-icon :global(svg) { width: 0.92em; height: 0.92em }
