.morning { display: grid; grid-template-columns: minmax(0, 1fr) 25rem; grid-auto-flow: dense; gap: 0.75rem }
.picture { grid-column: 2; overflow: hidden; border-radius: 14px; background: #15132a }
.picture > :global(svg) { display: block; width: 100% }

.verdict { justify-content: space-between; gap: 1rem; padding: 1.25rem 1.5rem }
.verdict h2 { font-size: clamp(1.5rem, 3vw, 2.2rem); outline: none }
.outcome { display: flex; flex-wrap: wrap; align-items: center; justify-content: space-between; gap: 1rem }
dl { display: flex; gap: 1.75rem; margin: 0 }
dt { color: var(--muted-foreground); font-weight: 400 }
dd { margin: 0; font: 2.4rem/1.1 var(--font-heading) }
ul, ol { margin: 0; padding: 0; list-style: none }
li { display: flex; align-items: center; gap: 0.6rem; margin: 0 }
.stars { display: grid; gap: 0.3rem; color: var(--muted-foreground) }

.recording { --graph-height: 9rem; grid-column: 1 / -1; padding: 1rem 1.5rem 1.25rem 1rem }
.recording header { display: flex; align-items: center; gap: 0.9rem; margin-bottom: 0.5rem }
.recording header button { min-width: 10.5rem }
.playhead-time { margin-right: auto; font: 1.2rem var(--font-heading) }
.tape { position: relative; display: flex; flex-direction: column }

/* The reel lies under the graph, and only the graph's marks take the pointer from it. */
.tape > :global(:not(.reel)) { pointer-events: none }
.tape :global(.mark) { pointer-events: auto }

.stirs li, .visits li { padding: 0.4rem 0; border-top: 1px solid var(--faint-border); line-height: 1.25 }
.stirs div, .visits p { flex: 1 }
.visits-title { margin-top: 0.5rem }

@media (max-width: 56rem) {
  .morning { grid-template-columns: minmax(0, 1fr) }
  .picture { grid-column: 1 }
}

@media (max-width: 22rem) {
  dl { gap: 0.5rem }
}
