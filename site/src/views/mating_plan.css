.placed { font: 700 1.375rem/1.25 var(--font-heading); font-variant-numeric: lining-nums; color: var(--primary-text) }
ul { margin: 0; padding: 0; list-style: none }
li { margin: 0 }
.stoppers { display: grid; gap: 0.5rem }

.lot { padding-block: 0.5rem 0.25rem; border-top: 1px solid var(--border) }
.lot h3 { margin: 0; font: 700 1rem/1.5 var(--font-sans); break-after: avoid }
.left-out h3 { color: var(--destructive) }
.lot ul { columns: 15rem; column-gap: 2.5rem; column-rule: 1px solid var(--border) }
.lot li { display: grid; grid-template-columns: 1fr auto; gap: 0 0.75rem; break-inside: avoid }
.lot small { grid-column: 1 / -1; margin-top: -0.25rem; text-align: end; color: var(--muted-foreground) }
.lot .chosen { font-weight: 700; color: var(--foreground) }
.left-out .chosen { text-align: start }
