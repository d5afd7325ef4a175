.gauge { --tone: #8fe0c0; display: grid; grid-template-columns: 3.75rem 1fr; gap: 0.3rem 0.8rem }
.restless { --tone: var(--candle) }
.stirring, .awake { --tone: var(--alarm) }
.awake { border-color: var(--alarm) }

svg { grid-row: span 3; align-self: center; border-radius: 50%; background: #d9d6ec }
.track { height: 8px; overflow: hidden; border-radius: 4px; background: var(--border) }
.fill { height: 100%; background: var(--tone); transition: width 0.3s linear, background 0.6s }
.reason { min-height: 2lh; color: var(--muted-foreground); font-size: 0.82rem; line-height: 1.15 }
.awake .reason { color: var(--alarm) }

/* On a phone that's on its side, as in app.css, her panel shrinks to leave room for the controls. */
@media (max-height: 30rem) and (min-width: 35rem) {
  .gauge { grid-template-columns: 3rem 1fr; gap: 0.15rem 0.6rem; padding: 0.25rem 0.6rem }
  h2 { font-size: 1rem }
}

@media (forced-colors: active) {
  .track { height: 10px; border: 1px solid }
  .fill { background: Highlight }
}
