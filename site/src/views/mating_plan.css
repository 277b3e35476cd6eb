.placed { font: 700 1.375rem/1.25 var(--font-heading); font-variant-numeric: lining-nums; color: var(--primary-text) }
ul { margin: 0; padding: 0; list-style: none }
li { margin: 0 }
.stoppers { display: grid; gap: 0.5rem }
