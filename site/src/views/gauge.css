svg { width: 100%; height: 11.5rem; margin-block: auto; text-anchor: middle }
path { fill: none; stroke: color-mix(in oklab, var(--input) 45%, var(--sheet)); stroke-width: 0.35 }
.known { fill: var(--hue, light-dark(#b5a78f, #7d7262)); stroke: var(--sheet); stroke-width: 0.5 }
text { font-size: 7.5px; fill: var(--muted-foreground) }
.reading { font: 700 20px var(--font-heading); font-variant-numeric: lining-nums; fill: var(--foreground) }
