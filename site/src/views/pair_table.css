/* With any padding, the figures would show beside the pinned names as they scroll by. */
.pin-first { max-height: min(32rem, 80vh); margin-inline: 0; padding-inline: 0 }

/* Registered names often differ only at the end, so they wrap and aren't cut short. */
.pin-first :global(thead th), .pin-first :global(thead th *), b { white-space: normal; font-weight: 700; color: var(--foreground) }

.pair {
  display: block;
  width: calc(100% + 1rem);
  max-width: none;
  margin-inline: -0.5rem;
  padding: 0.375rem 0.5rem;
  border-radius: 0.375rem;
  outline-offset: -2px;
  line-height: 1.2;
  text-align: start;
}

.pair:hover { box-shadow: inset 0 0 0 1px var(--input) }
.pair[aria-current="true"] { box-shadow: inset 0 0 0 2px var(--foreground) }
.pair small { display: block; color: var(--muted-foreground) }
.pair .chosen { font-weight: 700; color: var(--foreground) }
.over { background: var(--destructive-soft); color: var(--destructive) }
