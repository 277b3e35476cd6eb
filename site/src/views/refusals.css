.notice { gap: 0.875rem; padding: 1.5rem }
.notice h2 { font-size: 1.5rem }
.refused { border-color: var(--destructive) }
.refused h2 { color: var(--destructive) }
.faults { display: grid; gap: 0.5rem; padding: 0; list-style: none }

/* The animals hang on the left side of a ring, which carries the last back up to the first. */
.circle {
  position: relative;
  width: min(17rem, 100%);
  margin-block: 0.5rem;
  padding: 2rem 0 0.25rem;
  list-style: none;
}

.circle::before {
  content: "";
  position: absolute;
  inset: 0 0 0 5rem;
  border: 2px solid var(--destructive);
  border-radius: 1.25rem;
}

.circle li { position: relative; display: grid; margin: 0 }

.circle li::before {
  content: "";
  position: absolute;
  top: -9px;
  left: calc(5rem - 5px);
  border: 6px solid transparent;
  border-top: 9px solid var(--destructive);
}

.circle b {
  width: 10rem;
  padding: 0.375rem 0.5rem;
  border: 2px solid var(--destructive);
  border-radius: 0.5rem;
  background: var(--destructive-soft);
  text-align: center;
}

.circle span { padding: 0.625rem 0 0.625rem 6rem; color: var(--muted-foreground) }
