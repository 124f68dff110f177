@import "stet/look";

@palette { color: #b8432b; gray: warm }

:root {
  --font-heading: "Iowan Old Style", "Palatino Linotype", Palatino, Georgia, "Liberation Serif", serif;
  --radius: 10px;
  --paper: light-dark(#f5eedf, #1d1a18);
  --sheet: light-dark(#fffcf4, #292522);
  --rule: light-dark(#dfd3bb, #453e38);
  --secondary: light-dark(#f3ebda, #312b27);
  --accent: light-dark(#f1e8d6, #332d29);
  /* The drawings keep their colors in the dark, and this is their outline. */
  --ink: #2e2a33;
}

html, body { background: var(--paper) }
h2 { font-family: var(--font-heading) }

/* Each expression has a color, which it shares with the cue that usually calls for it. */
[data-tone=attentive], [data-tone=pause] { --tone: #c9cfd2 }
[data-tone=delighted], [data-tone=good_news] { --tone: #f9cb47 }
[data-tone=sorry], [data-tone=loss] { --tone: #82b1ee }
[data-tone=concerned], [data-tone=warning] { --tone: #c5a4ec }
[data-tone=amused], [data-tone=joke] { --tone: #86d39a }
[data-tone=outraged], [data-tone=complaint] { --tone: #f58f72 }

.panel {
  background: var(--sheet);
  border: 1px solid var(--rule);
  border-radius: 14px;
  box-shadow: 0 2px 0 var(--rule);
  overflow: clip;
  min-width: 0;
}
