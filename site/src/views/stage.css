.scene { position: relative; container-type: inline-size }
.scene svg { display: block; width: 100% }

.metal, .lamp, .neck, .body { stroke: var(--ink); stroke-width: 3.2 }
.lamp { fill: var(--tone) }
.neck { fill: #93a5a3 }
.body { fill: #c3d3d0 }
.mood-name { font: bold 16px ui-monospace, monospace; fill: var(--ink); text-anchor: middle }

.remark {
  position: absolute;
  right: 3%;
  bottom: 72%;
  min-width: 27%;
  max-width: 41%;
  margin: 0;
  padding: 0.5em 0.8em;
  border: 2px solid var(--ink);
  border-radius: 1em;
  background: #fffdf6;
  color: var(--ink);
  font: italic max(13px, 3.1cqw)/1.2 var(--font-heading);
  text-align: center;
  transform-origin: 50% 130%;
}

.remark[data-verdict=hurt] { background: #ffd9cf; font-weight: bold }

.remark::after {
  content: "";
  position: absolute;
  top: calc(100% - 5px);
  right: 17cqw;
  width: 12px;
  height: 12px;
  border: inherit;
  border-width: 0 2px 2px 0;
  background: inherit;
  rotate: 45deg;
}

/* It lies over the picture, so that nothing moves when it appears. */
.held-up {
  position: absolute;
  inset: auto 1% 2% 50%;
  margin: 0;
  padding: 0.2em 0.5em;
  border-radius: 0.5em;
  background: color-mix(in srgb, var(--ink) 85%, transparent);
  color: #fffdf6;
  font-size: 0.75rem;
  line-height: 1.2;
  text-align: center;
}

.caption {
  display: grid;
  place-items: center;
  min-height: 4.6rem;
  margin: 0;
  padding: 0.4rem 1.2rem;
  border-bottom: 1px solid var(--rule);
  font: 1.2rem/1.35 var(--font-heading);
  text-align: center;
}

.word { display: inline-block; overflow-wrap: anywhere }
.unsaid { visibility: hidden }
.waiting { color: var(--muted-foreground); font-style: italic }

@media (prefers-reduced-motion: no-preference) {
  .remark { animation: pop 0.2s ease-out }
}

@keyframes pop { from { transform: scale(0.6); opacity: 0 } }
