.reel { position: absolute; inset: 0 0 0 var(--graph-gutter); cursor: pointer; touch-action: pan-y pinch-zoom }
.reel:has(:focus-visible) { outline: 2px solid var(--candle); outline-offset: 4px }

/* A press that's just past either end counts. */
.reel::before { content: ""; position: absolute; inset: 0 -0.5rem }

input { width: 100%; max-width: none; height: 100%; margin: 0; opacity: 0; pointer-events: none }
.playhead { position: absolute; inset-block: 0; width: 1px; background: var(--foreground); pointer-events: none }

@media (forced-colors: active) {
  .playhead { background: CanvasText }
}
