.animal rect { fill: var(--sheet); stroke: var(--input); stroke-width: 1.25 }
.name { font-size: 14px; fill: var(--foreground) }
.capitals { font-size: 12px }
.own { font-size: 11.5px; fill: var(--hue) }

.common rect { fill: var(--tint); stroke: var(--hue); stroke-width: 2 }
.lit rect { stroke: var(--hue, var(--foreground)); stroke-width: 2.5 }
.apex rect { fill: var(--hue) }
.subject rect { fill: var(--foreground); stroke: none }
.subject .name, .apex .name { fill: var(--sheet) }

.place circle { fill: var(--foreground) }
.place text { font-size: 12px; font-weight: 700; fill: var(--sheet) }

.unknown { stroke: var(--input); stroke-dasharray: 2 2; fill: var(--sheet) }
.unknown text { font-size: 11px; stroke: none; fill: var(--muted-foreground) }
