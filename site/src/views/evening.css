.evening { flex: 1; justify-content: space-between; gap: 0.8rem; padding: 1.25rem }
h2 { font-size: 1.45rem }
.how-to { display: grid; gap: 0.35rem; margin: 0; padding: 0; color: var(--muted-foreground); list-style: none }
.how-to b { color: var(--foreground) }
.how-to span { color: var(--tone) }

.nights { display: grid; gap: 0.4rem }
.nights button { display: grid; grid-template-columns: 1fr auto; gap: 0; padding: 0.45rem 0.8rem; border: 1px solid var(--border); border-radius: 10px; text-align: left }
.nights small { grid-column: 1 }
.nights button:hover { background: #ffffff0c }
.nights button[aria-pressed=true] { border-color: var(--candle); background: color-mix(in srgb, var(--candle) 8.6%, transparent) }
small { color: var(--muted-foreground) }
.windows { display: grid }
.begin { width: 100%; height: 2.9rem; font-size: 1rem }
.footnote { text-align: center }

.best { display: flex; grid-area: 1 / 2 / 3; align-self: center; gap: 2px; color: #565c96 }

@media (forced-colors: active) {
  .nights button[aria-pressed=true] { border-color: Highlight; outline: 2px solid Highlight; color: ButtonText; forced-color-adjust: auto }
  .nights button:focus-visible { outline: 2px dashed ButtonText; outline-offset: 2px }
}
