.days { display: flex; gap: 0.2rem; border: 0; box-shadow: none }
.days :global([role=tab]) { height: auto; margin: 0; padding: 0.25rem 0.7rem; border: 1px solid transparent; border-radius: 10px; box-shadow: none }
.days :global([role=tab][aria-selected=true]) { border-color: var(--rule); background: var(--sheet) }
.day { display: grid; justify-items: center; font-weight: bold; line-height: 1.15 }

.stars { color: color-mix(in srgb, var(--foreground) 30%, var(--paper)); font-size: 0.8rem; white-space: nowrap }
.day-off { color: var(--muted-foreground); font-size: 0.8rem; font-weight: normal }
.unrated { color: var(--rule) }
.earned { color: light-dark(#d98a00, #f9cb47) }

.briefing { min-height: 2.3rem; display: flex; flex-wrap: wrap; align-items: center; gap: 0.3rem 1.2rem; margin-bottom: 0.7rem }
p { margin: 0 }
.brief { flex: 1 1 26rem; font: 1.08rem/1.3 var(--font-heading) }

.report { display: flex; align-items: center; gap: 0.6rem; min-width: 16.5rem }
.report .stars { font-size: 1.6rem }
.report p { display: grid; line-height: 1.25 }
.invitations { display: flex; flex-wrap: wrap; justify-content: end; margin-inline-start: auto }

@media (max-width: 700px) {
  .days { order: 1; width: 100%; gap: 0 }
  .days :global([role=tab]) { flex: 1; padding-inline: 0 }
  .briefing { gap: 0.3rem 0 }
  .brief { flex-basis: 100% }
  .report { flex: 1 1 11rem; min-width: 0 }
  .report .stars { font-size: 1.15rem }
}

/* With one color to draw in, a star that isn't earned is hollow. */
@media (forced-colors: active) {
  .days :global([role=tab][aria-selected=true]) { border-color: Highlight; background: Highlight }
  .day-off, .stars, .earned { color: inherit }
  .stars :not(.earned) { position: relative; visibility: hidden }
  .stars :not(.earned)::before { content: "☆"; position: absolute; visibility: visible }
  .unrated { opacity: 0.45 }
}
