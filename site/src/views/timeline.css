.transport { display: flex; align-items: center; gap: 0.5rem; padding: 0.65rem 0.75rem }
.play { min-width: 5.6rem }
.labels { display: grid; font-size: 0.72rem; line-height: 16px; color: var(--muted-foreground); text-align: end }

.timeline { position: relative; flex: 1; min-width: 0; border-radius: 2px }
.timeline:has(:focus-visible) { outline: 2px solid var(--ring); outline-offset: 4px }
.timeline svg { display: block; width: 100%; height: 32px; overflow: visible }

.timeline input {
  position: absolute;
  inset: -6px -8px;
  width: calc(100% + 16px);
  max-width: none;
  height: 44px;
  margin: 0;
  opacity: 0;
  cursor: ew-resize;
}

.span { fill: var(--tone); shape-rendering: crispEdges }
.faint { opacity: 0.5 }
.unheard { fill: var(--rule) }
.glance, .playhead { vector-effect: non-scaling-stroke }
.glance { stroke: var(--ink); stroke-dasharray: 2 2; opacity: 0.55 }
.playhead { stroke: var(--foreground); stroke-width: 3; stroke-linecap: round }
