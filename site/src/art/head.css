.head, .badge-head { stroke: var(--ink); stroke-width: 4; stroke-linecap: round }
.ear { fill: #d9634a }
.plate { fill: #dfe9e6 }
.slot { stroke: #b3c3c0; stroke-width: 5 }
.white, .grille { fill: #fffdf6 }
.pupil { fill: var(--ink); stroke: none }
.glint { fill: white; stroke: none }
.bars { fill: none; stroke-width: 3 }
.brow { fill: none; stroke-width: 17 }

.badge-head { stroke-width: 8 }
.badge-head .plate { fill: var(--tone) }
.badge-head .brow { stroke-width: 20 }
.badge-head .bars { stroke-width: 10 }

@media (prefers-reduced-motion: no-preference) {
  .eye { animation: blink 6s infinite }
}

@keyframes blink {
  0%, 95%, 100% { transform: none }
  97.5% { transform: scaleY(0.08) }
}
