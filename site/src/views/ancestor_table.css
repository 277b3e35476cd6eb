.ancestor { color: var(--hue) }

@media screen {
  .scroller { max-height: 24rem }
}
