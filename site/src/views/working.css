.working {
  display: flex;
  flex-wrap: wrap;
  align-items: center;
  gap: 0.25rem 1.25rem;
  min-height: 4.75rem;
  padding: 0.5rem 1rem;
  border-radius: 0.5rem;
  background: var(--paper);
}

.formula { font: 1.375rem var(--font-heading); font-variant-numeric: lining-nums }
.formula sup { font-size: 0.65em }
.formula b { color: var(--hue) }
.hint { flex: 1 1 14rem }
