header { display: flex; align-items: center; gap: min(0.6rem, 2%); height: 3.25rem; container-type: inline-size }
h1 { margin-right: auto; color: var(--candle); font-size: clamp(1.05rem, 4.6cqw, 1.7rem); font-style: italic; line-height: 1.1 }
.time { font-family: var(--font-heading); font-size: clamp(0.9rem, 3.8cqw, 1.2rem); font-variant-numeric: tabular-nums; white-space: nowrap }
.eyes { display: flex; gap: 0.2em; color: var(--muted-foreground); font-size: clamp(0.9rem, 3.8cqw, 1.25rem) }
.eyes span { display: flex }
.open { color: var(--alarm) }

/* The bar is this narrow only beside the controls, on the smallest phone that's on its side. */
@container (width < 17rem) {
  h1 { display: none }
  .time { margin-right: auto }
}
