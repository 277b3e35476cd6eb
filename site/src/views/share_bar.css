.share-bar { display: flex; margin-top: auto }
.part { container-type: inline-size }
.pieces { display: flex; height: 2.25rem; background: var(--hue) }
.pieces, .pieces span { box-shadow: inset -2px 0 var(--sheet) }
.pieces span { cursor: pointer }
.pieces span:hover { background: color-mix(in oklab, var(--hue) 70%, var(--sheet)) }
.has-lit .pieces { background: color-mix(in oklab, var(--hue) 30%, var(--sheet)) }
.pieces span.lit { background: var(--hue) }

small {
  display: block;
  height: 2.4em;
  margin: 0.25rem 0.125rem 0 0;
  overflow: hidden;
  overflow-wrap: normal;
  text-overflow: ellipsis;
  font-size: 0.75rem;
  line-height: 1.2;
  color: var(--hue);
}

/* A gap would hide the whole of a part this thin. */
@container (max-width: 0.375rem) {
  .pieces, .pieces span { box-shadow: none }
}

@container (max-width: 1.875rem) {
  small { display: none }
}
