.figure { display: flex; flex-wrap: wrap; align-items: baseline; gap: 0 0.75rem }

.percent {
  font: 700 3.75rem/1 var(--font-heading);
  font-variant-numeric: lining-nums;
  color: var(--primary-text);
}

.exact { color: var(--muted-foreground) }
.exact b { font-size: 1.25rem; color: var(--foreground) }
