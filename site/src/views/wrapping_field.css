.box {
  max-height: var(--code-max-height);
  overflow-y: auto;
  border: 1px solid var(--border);
  border-radius: 0.375rem;
  background: light-dark(white, var(--background));
}

.box:focus-within { outline: 2px solid var(--primary-text); outline-offset: -1px }

.layers {
  position: relative;
  min-height: calc(var(--code-min-height) - 2px);
  font: 0.8125rem/1.25rem ui-monospace, Menlo, Consolas, monospace;
}

/* A phone zooms in on any smaller field. */
@media (pointer: coarse) {
  .layers { font-size: 1rem }
}

.layers, textarea { padding: 0.5rem 0.5rem 0 3.25rem; white-space: pre-wrap; overflow-wrap: anywhere; text-wrap: wrap; tab-size: 4 }

/* A spare row keeps the caret in sight on a new last line. */
.layers { padding-bottom: 1.25rem }

textarea {
  position: absolute;
  inset: 0;
  width: 100%;
  height: 100%;
  max-height: none;
  overflow: hidden;
  border: 0;
  outline: none;
  box-shadow: none;
  background: none;
  font: inherit;
  resize: none;
  field-sizing: fixed;
}

.line { min-height: 1.25rem; color: transparent }
.faulty { background: var(--destructive-soft); box-shadow: -3px 0 var(--destructive) }

.line::before {
  content: attr(data-number);
  float: left;
  width: 2.625rem;
  margin-left: -3.25rem;
  font-size: 0.8125rem;
  text-align: end;
  white-space: nowrap;
  color: var(--muted-foreground);
}
