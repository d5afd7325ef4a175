.score { flex: 1 }
header { display: flex; flex-wrap: wrap; align-items: center; gap: 0 0.55rem }
h2 { margin-right: auto; font-size: 1.05rem }
.key { color: var(--muted-foreground); font-size: 0.7rem }
.key::before { content: ""; display: inline-block; width: 9px; height: 9px; margin-right: 3px; border-radius: 50%; background: currentColor }
.key.expected::before { border: 1.5px solid white; background: none }
.key.masked::before { opacity: 0.3 }
.key.jolt::before { background: var(--alarm) }

.range { display: flex; flex: 1 0 auto; align-items: center; gap: 0.5rem; min-height: 2.9rem; padding: 0.2rem 0.3rem; border-radius: 8px; background: color-mix(in srgb, var(--tone) 7%, transparent) }
h3 { margin: 0; color: var(--tone); font-size: 0.68rem; font-weight: 400; writing-mode: vertical-rl; rotate: 180deg }
ul { flex: 1; margin: 0; padding: 0; list-style: none }
li { display: grid; grid-template-columns: 6.2rem 1fr; align-items: center; margin: 0; color: var(--muted-foreground); font-size: 0.78rem; line-height: 1 }
li span { display: flex; align-items: center; gap: 0.3em; white-space: nowrap }
.voice { color: var(--tone) }

li > svg { width: 100%; max-height: 22px; overflow: visible }
path { stroke: #ffffff14 }
rect { fill: #ffffff18 }
.dot { fill: var(--tone) }
.ring { fill: none; stroke: white; stroke-width: 1.2 }
.masked circle { opacity: 0.3 }
.sudden .dot { fill: var(--alarm) }
.missed .ring { stroke: var(--alarm); stroke-width: 1.8 }

@media (forced-colors: active) {
  .key::before { background: Highlight; forced-color-adjust: none }
  .key.expected::before { border-color: CanvasText }
  .key.masked::before { background: gray; opacity: 1 }
  .dot { fill: Highlight }
  .ring { stroke: CanvasText }
  .masked circle { opacity: 1 }
  .masked .dot { fill: gray }
  rect { fill: CanvasText; fill-opacity: 0.15 }
}
