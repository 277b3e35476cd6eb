@import "stet/look";

@palette { color: #8f3a1e; gray: warm }

:root {
  --font-heading: "Iowan Old Style", "Palatino Linotype", Palatino, Georgia, "Liberation Serif", serif;
  --paper: light-dark(#f4eee3, #161311);
  --sheet: light-dark(#fffdf9, #211d1a);
}

/* The common ancestors' colors, from the one that contributes most (see hues.stet). */
.kin-1 { --hue: light-dark(#a8401c, #f09a76) }
.kin-2 { --hue: light-dark(#1b6a86, #72c3e0) }
.kin-3 { --hue: light-dark(#876000, #e3b94f) }
.kin-4 { --hue: light-dark(#41702a, #9bcf7f) }
.kin-5 { --hue: light-dark(#7b4596, #cda0e6) }
.kin-6 { --hue: light-dark(#a83464, #f294ba) }
.kin-7 { --hue: light-dark(#5a6470, #aeb8c4) }
[class*="kin-"] { --tint: color-mix(in oklab, var(--hue) 14%, var(--sheet)) }

html, body { background: var(--paper) }
main :is(h1, h2, p) { margin-block: 0 }

main {
  display: grid;
  grid-template-columns: repeat(12, minmax(0, 1fr));
  gap: 0.875rem;
  max-width: 110rem;
  margin-inline: auto;
  padding: 1rem 1.25rem 2.5rem;
}

.masthead {
  grid-column: 1 / -1;
  display: flex;
  flex-wrap: wrap;
  align-items: center;
  justify-content: space-between;
  gap: 0.5rem 1rem;
  min-height: 2.5rem;
}

.masthead hgroup { display: flex; flex-flow: row wrap; align-items: baseline; gap: 0 1rem }
.masthead h1 { font-size: 1.75rem; color: var(--primary-text) }
.tools input { width: 13rem }

.panel {
  display: flex;
  flex-direction: column;
  gap: 0.5rem;
  padding: 0.75rem 1rem 1rem;
  border: 1px solid var(--border);
  border-radius: 0.75rem;
  background: var(--sheet);
  overflow-wrap: anywhere;
}

.panel > header {
  display: flex;
  flex-wrap: wrap;
  align-items: center;
  gap: 0.25rem 0.5rem;
  min-height: 2rem;
}

.panel h2 { margin-inline-end: auto; font: 700 1.2rem/1.25 var(--font-heading) }
.hint { font-size: 0.8125rem; color: var(--muted-foreground) }

.editor { grid-column: span 4; --code-min-height: 13.5rem; --code-max-height: 13.5rem }
.editor > button { align-self: start }
.headline, .gauge, .loops, .questions { grid-column: span 4 }
.chart, .ancestors { grid-column: 1 / span 8 }
.notice { grid-column: span 8 }

/* A `main:has()` rule would restyle the whole of a large chart whenever a row is added anywhere. */
.loops + .questions { grid-column: 1 / -1 }
:is(.ancestors, .pairs) :is(thead, tr, th, td) { background: var(--sheet) }

.plan-lists { grid-column: 1 / span 4; --code-min-height: 5rem; --code-max-height: 13.5rem }
.pairs, .plan { grid-column: span 8 }
.pairs + .plan { grid-column: 1 / -1 }

/* With no results beside it, the box has room to show more of what needs mending. */
.editor.has-no-results:not(.has-long-lines) { --code-max-height: 60vh }

@media screen and (min-width: 72rem) {
  .has-long-lines, .has-long-lines ~ .notice { grid-column: 1 / -1 }
  .has-long-lines ~ :is(.headline, .gauge) { grid-column: span 6 }
}

@media screen and (max-width: 62rem) {
  main { padding-inline: 0.75rem }
  main > .panel { grid-column: 1 / -1 }
}

@media screen and (42rem <= width <= 72rem) {
  main > :is(.editor, .notice, .plan-lists, .pairs, .plan) { grid-column: 1 / -1 }
  main > :is(.headline, .gauge) { grid-column: span 6 }
}

@media print {
  html, body { background: none }
  main { padding: 0; print-color-adjust: exact }
  main > .panel { grid-column: 1 / -1; break-inside: avoid }
  main > :is(.headline, .gauge) { grid-column: span 6 }
  main > .plan:not(.screen-only) { display: block; break-before: page; break-inside: auto }
  .editor, .plan-lists, .chart button, .screen-only { display: none }
}
