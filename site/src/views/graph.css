.frame, .lanes { margin-left: var(--graph-gutter); color: var(--muted-foreground); font-size: 0.7rem; line-height: 1 }
.frame { display: flex; flex: 1; container-type: inline-size }
.graph { position: relative; flex: 1; min-height: var(--graph-height, 4.75rem); margin-block: calc(0.45rem + var(--lift)) 1.1rem }
svg { position: absolute; inset: 0; width: 100%; height: 100% }
polygon { fill: color-mix(in srgb, var(--candle) 14.9%, transparent) }

/* On a phone the mark hides nearly all of a stretch's line, so the stretch is filled in solid. */
.lying-awake { fill: var(--alarm); fill-opacity: 0.7 }

.visit { fill-opacity: 0.2 }

/* No mark is this low, since none is under "almost awake". */
.visit-name { position: absolute; bottom: 18%; padding: 1px 2px; border-radius: 3px; background: #161936b0; color: var(--tone) }

polyline { fill: none; stroke: var(--candle); stroke-width: 1.5; stroke-linejoin: round; vector-effect: non-scaling-stroke }

.level { position: absolute; inset: auto 0 0; border-top: 1px dashed #41477c }
.waking { bottom: 100%; border-color: #ff8a7a70; color: var(--alarm) }
.level span, .lane span { position: absolute; top: 50%; right: calc(100% + 0.5rem); translate: 0 -50%; white-space: nowrap }
.mark { position: absolute; z-index: 1; translate: -50% 50% }
.stem { display: none; position: absolute; top: calc(-1 * var(--lift)); width: 1px; translate: -50% 0; background: var(--muted-foreground) }
.stem::after { content: ""; position: absolute; inset: auto -2px -2px; height: 5px; border-radius: 50%; background: var(--foreground) }
.hours { position: absolute; inset: calc(100% + 0.45rem) -0.5rem auto; display: flex; justify-content: space-between }
.hours span { width: 1rem; text-align: center }

.lanes { display: grid; gap: 7px; margin-top: 0.4rem }
.lane { position: relative; height: 6px; background: #ffffff0c }
rect { fill: var(--tone) }

/* A lifted mark's top overrides its bottom, which is at its peak. */
@container (width < 32rem) {
  .graph, .peak { --lift: calc(1.25rem * var(--narrow-row)) }
  .lifted-if-narrow .mark { top: calc(-1.15rem - var(--lift)) }
  .lifted-if-narrow .stem { display: block }
}

@container (width >= 32rem) {
  .graph, .peak { --lift: calc(1.25rem * var(--wide-row)) }
  .lifted-if-wide .mark { top: calc(-1.15rem - var(--lift)) }
  .lifted-if-wide .stem { display: block }
}

@media (forced-colors: active) {
  polyline { stroke: CanvasText }
  rect { fill: Highlight }
  .lying-awake { fill-opacity: 1 }
  .stem, .stem::after { background: CanvasText }
}
