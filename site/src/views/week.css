.week { display: grid; grid-template-columns: minmax(0, 1fr) 22rem }
header { display: flex; flex-wrap: wrap; align-items: center; gap: 0.2rem 1rem; padding: 0.55rem 1rem }
h2 { margin: 0; font-size: 1.15rem }
h3 { margin: 0; font-size: 0.95rem }
ul, ol { margin: 0; padding: 0; list-style: none }
li { margin: 0 }

.key, .key li { display: flex; flex-wrap: wrap; align-items: center; gap: 0.2rem 0.8rem; font-size: 0.78rem }
.key li { gap: 0.3rem; color: var(--muted-foreground) }

.workday {
  display: grid;
  grid-template-columns: 2.4rem repeat(3, minmax(0, 1fr));
  align-items: center;
  gap: 0.7rem 0.4rem;
  padding: 0.15rem 0.5rem 0.65rem 1rem;
  border-top: 1px solid var(--rule);
}

.caller { display: grid; align-self: start; gap: 0.15rem; line-height: 1.2 }
.caller-name { color: var(--muted-foreground); font-size: 0.78rem }
.on-stage .caller-name { color: var(--foreground); font-weight: bold }
.caller small { font-style: italic; line-height: 1.5rem }
.marks { display: flex; flex-wrap: wrap; gap: 0.7rem 2px }

.mark, .sample {
  position: relative;
  display: inline-grid;
  place-items: center;
  width: 1.5rem;
  height: 1.5rem;
  min-height: 0;
  padding: 0;
  border-radius: 5px;
  background: var(--fill);
  color: var(--ink);
  font-size: 0.78rem;
  font-weight: bold;
}

.sample { width: 1.2rem; height: 1.2rem }
[data-verdict=touched] { --fill: #cfe8cf; border-radius: 50% }
[data-verdict=close] { --fill: #f7d98b }
[data-verdict=puzzled] { --fill: #c9cfd2 }
[data-verdict=hurt] { --fill: #b3261e; color: white; border-radius: 0 }
.mark:hover { box-shadow: 0 0 0 2px var(--input) }
.mark[aria-current=true] { box-shadow: 0 0 0 2px var(--foreground) }

.flag { width: 0.8rem; height: 0.5rem }
.mark .flag { position: absolute; top: calc(100% + 1px) }
[data-flag=better] { background: var(--success); clip-path: polygon(50% 0, 100% 100%, 0 100%) }
[data-flag=worse] { background: var(--destructive); clip-path: polygon(0 0, 100% 0, 50% 100%) }

/* This list scrolls instead of growing, or the page would jump as a drag changed its length. */
.slow-turns { contain: size; display: flex; flex-direction: column; border-inline-start: 1px solid var(--rule) }
.slow-turns h3 { font: bold 1.15rem var(--font-heading) }
.slow-turns p { margin: 0; padding: 0 1rem 0.7rem; color: var(--muted-foreground); font-size: 0.85rem }
.slow-turns ol { overflow-y: auto }
.slow-turns li { border-top: 1px solid var(--rule) }
.slow-turns button { display: block; width: 100%; padding: 0.17rem 1rem; border-radius: 0; font-size: 0.85rem; outline-offset: -2px; overflow-wrap: anywhere; text-align: start }
.slow-turns button:hover { background: color-mix(in srgb, var(--rule) 40%, transparent) }

@media (max-width: 1020px) {
  .week { grid-template-columns: minmax(0, 1fr) }
  .slow-turns { contain: none; border-inline-start: 0; border-top: 1px solid var(--rule) }
  .slow-turns button { padding-block: 0.45rem }
}

@media (max-width: 700px) {
  .workday { grid-template-columns: 2.4rem minmax(0, 1fr); align-items: start }
  .caller { grid-column: 2 }
}

@media (forced-colors: active) {
  .flag { forced-color-adjust: none; background: CanvasText }
}
