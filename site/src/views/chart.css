.frame {
  position: relative;
  width: 100%;
  min-height: min(23rem, 62vw);
  max-height: min(100vh - 12rem, 42rem);
}

.frame > :global(*) { position: absolute; inset: 0 }
.frame :global(.zoomable-frame) { background: none }
svg { display: block; width: 100%; height: 100%; text-anchor: middle }

/* A pedigree fans out to the right, so the zoom buttons go in the empty corner on the left. */
.frame :global(div:has(> button)) { inset-inline: 0 auto }

.frame > p.hint { inset: 0 auto auto 0; padding: 0 0.375rem; background: var(--sheet); pointer-events: none }

/* Paper can't be dragged, so it gets the whole chart unless the vet has chosen a part. */
@media print {
  .frame :global(.untouched :has(> svg[role="img"])) { transform: none !important; scale: none !important; translate: none !important }
}

.descent { fill: none; stroke: var(--input); stroke-width: 1.25 }

.has-lit .descent { opacity: 0.25 }
.has-lit :global(.animal:not(.lit, .subject)) { opacity: 0.35 }
.glow { fill: none; stroke: var(--hue); stroke-width: 7 }
.beads { fill: none; stroke: var(--sheet); stroke-width: 3; stroke-linecap: round; stroke-dasharray: 0 14 }

@media (prefers-reduced-motion: no-preference) {
  svg :global(.animal), .descent { transition: opacity 150ms }
  .beads { animation: descend 600ms linear 8 }
}

@keyframes descend {
  to { stroke-dashoffset: 14 }
}

.legend { display: flex; flex-wrap: wrap; gap: 0 0.625rem; padding: 0; list-style: none }
.legend li { display: flex; align-items: center; gap: 0.3rem; margin: 0 }
.legend i { width: 1.125rem; height: 0.75rem; border: 1px solid var(--input) }
.legend .round { border-radius: 1rem }
.legend .tinted { border: 2px solid var(--primary-text); background: var(--selected) }
.legend .dashed { width: 0.75rem; border-style: dashed; border-radius: 1rem }
