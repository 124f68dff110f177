/* It fills the window, so that any room that's added below it can be scrolled into. */
.page { min-height: 100vh; max-width: 96rem; margin: 0 auto; padding: 0.75rem 1.25rem 2rem }

.masthead { display: flex; flex-wrap: wrap; align-items: center; gap: 0.5rem 1.5rem; margin-bottom: 0.75rem }
h1 { flex: 1; margin: 0; font-size: 1.6rem; line-height: 1.1 }

.tools { display: flex }
.bare { margin: 0; padding: 0 }

.desk {
  display: grid;
  grid-template:
    "theater workshop" auto
    "replay workshop" 1fr / minmax(0, 2fr) minmax(0, 3fr);
  align-items: start;
  gap: 0.9rem;
}

.theater { grid-area: theater }
.replay { grid-area: replay; display: grid; gap: 0.9rem }
.workshop { grid-area: workshop; position: sticky; top: min(0.5rem, 100vh - 50rem); outline: none }
.overview { display: grid; gap: 0.9rem; margin-top: 0.9rem }

@media (max-width: 1020px) {
  .workshop { position: static }
  .page { padding-inline: 0.6rem }
  .desk { grid-template: "theater" "replay" "workshop" / minmax(0, 1fr) }
  .desk, .overview { max-width: 50rem; margin-inline: auto }
}

@media (max-width: 700px) {
  .masthead { gap: 0.4rem 0 }
  h1 { font-size: 1.25rem }
}
