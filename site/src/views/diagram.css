/* On a phone the board scrolls sideways, since its cues would be too small to touch if it shrank. */
.scroller { overflow-x: auto; border-top: 1px solid var(--rule) }

.board {
  display: block;
  width: 100%;
  min-width: 36rem;
  background: radial-gradient(var(--rule) 1.2px, transparent 1.4px) center / 20px 20px;
  outline: none;
  user-select: none;
}

text { text-anchor: middle }

.mood { outline: none; cursor: grab }
.mood-card { fill: var(--sheet); stroke: var(--input); stroke-width: 1.5 }
[aria-pressed=true] .mood-card { stroke: var(--foreground); stroke-width: 3 }
.mood:focus-visible .mood-card { stroke: var(--ring); stroke-width: 4 }
.target .mood-card { stroke: var(--ring); stroke-width: 4 }
.ghost-card { fill: none; stroke: var(--ring); stroke-width: 2; stroke-dasharray: 6 5 }
.glow { fill: none; stroke: #ff9f43; stroke-width: 18; opacity: 0; transition: opacity 0.15s }
.active .glow { opacity: 0.5 }
.name {
  display: grid;
  place-content: center;
  height: 100%;
  font-size: 14px;
  font-weight: bold;
  line-height: 13px;
  text-align: center;
  overflow-wrap: anywhere;
}

.name.long { font-size: 11.5px }
.start rect { fill: var(--foreground) }
.start text { fill: var(--sheet); font-size: 10.5px; font-weight: bold; letter-spacing: 0.06em }

.link { color: color-mix(in srgb, var(--foreground) 35%, var(--sheet)) }
.link.outgoing { color: var(--foreground) }
.link.taken { color: #f0802a }
.taken .shaft { stroke-width: 5 }
.shaft { fill: none; stroke: currentColor; stroke-width: 2.2 }
.tip, .knot { fill: currentColor }
.tether { stroke: currentColor; stroke-width: 2; stroke-dasharray: 2 3 }

.carried { color: var(--ring); pointer-events: none }
.holding, .holding * { cursor: grabbing }

.tray { fill: var(--sheet); stroke: var(--rule); stroke-width: 1.5; pointer-events: none }
.socket { fill: var(--rule); pointer-events: none }
.token { cursor: grab }
.lifted { opacity: 0.3 }
.disc { color: var(--ink) }
.disc circle { fill: var(--tone); stroke: var(--ink); stroke-width: 1.5 }
.disc :global(svg) { width: 24px; height: 24px }
