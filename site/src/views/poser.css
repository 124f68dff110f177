.poser { width: 100%; max-width: 19rem; margin: 0 auto }
svg { display: block; width: 100%; touch-action: none; user-select: none; outline: none }

.target, .handle { cursor: ns-resize }
.target path { fill: none; stroke-linecap: round }
.grip { stroke: transparent; stroke-width: 34 }
.outline { stroke: #f0683f; stroke-width: 5 }
.target:hover .outline { stroke-width: 8 }

.handle { fill: #fffdf6; stroke: #f0683f; stroke-width: 4; outline: none }
.handle:hover, .handle:focus-visible { fill: #f0683f; stroke: var(--ink) }

.below { display: flex; align-items: center; justify-content: space-between; margin-top: 0.2rem }
.below small, .below label { margin: 0; font-size: 0.78rem; font-weight: normal }
