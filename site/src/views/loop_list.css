ol { flex: 1 1 0; margin: 0 -0.5rem; padding: 0; overflow-y: auto; list-style: none }
li { margin: 0 0 0.125rem }

button {
  display: flex;
  align-items: center;
  gap: 0.625rem;
  width: 100%;
  padding: 0.4rem 0.5rem;
  border-radius: 0.5rem;
  outline-offset: -2px;
  line-height: 1.35;
  text-align: start;
  white-space: normal;
}

button::before { content: ""; flex: 0 0 4px; align-self: stretch; border-radius: 2px; background: var(--hue) }
button:hover { background: var(--muted) }
button[aria-pressed="true"] { background: var(--tint); box-shadow: inset 0 0 0 1px var(--hue) }

.path { flex: 1 }
.path strong { color: var(--hue) }
.amount { display: grid; flex: none; max-width: 45%; text-align: end }
.amount small { color: var(--muted-foreground) }

.sum { display: flex; justify-content: space-between; gap: 1rem }
.sum b { flex: none; max-width: 65%; text-align: end }
.total { padding-top: 0.5rem; border-top: 3px double var(--input); font-size: 1.0625rem }

@media print {
  ol { flex: none; overflow: visible }
  li { break-inside: avoid }
}

@media screen and (max-width: 62rem) {
  ol { flex: none; max-height: 16rem }
}
