/* With any padding, the figures would show beside the pinned names as they scroll by. */
.pin-first { max-height: min(32rem, 80vh); margin-inline: 0; padding-inline: 0 }

/* Registered names often differ only at the end, so they wrap and aren't cut short. */
.pin-first :global(thead th), .pin-first :global(thead th *), b { white-space: normal; font-weight: 700; color: var(--foreground) }

.pair { display: block; padding: 0.25rem 0.5rem; margin-inline: -0.5rem; border-radius: 0.375rem; line-height: 1.2 }
.pair small { display: block; color: var(--muted-foreground) }
.over { background: var(--destructive-soft); color: var(--destructive) }
