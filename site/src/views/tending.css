/* The height is fixed so that the buttons and the panels below stay put as things change. */
.tending { --dial-height: 2.75rem; --row-gap: 0.45rem; gap: var(--row-gap); min-height: 14.75rem; outline: none }
header { display: flex; align-items: center; gap: 0.5rem }
.range { padding: 0 0.5em; border: 1px solid; border-radius: 1em; color: var(--tone); font-size: 0.75rem }
.condition { margin-left: auto; color: var(--muted-foreground) }
.condition.trouble { color: var(--alarm); font-weight: 600 }
.advice { min-height: 2lh; line-height: 1.3 }

.dial { display: flex; align-items: center; gap: 0.25rem; height: var(--dial-height); container-type: inline-size }
.notches { position: relative; display: flex; flex: 1; align-items: end; gap: 3px; height: 26px; margin: 0 1.1rem 1rem }
.notch { flex: 1; min-width: 6px; border-radius: 2px; background: var(--border) }
/* A fading hum may be between two notches. */
.notch.lit { background: linear-gradient(to right, var(--tone) var(--filled), var(--border) 0) }
.accustomed {
  position: absolute; top: 100%; translate: -50% 3px; transition: left 0.6s;
  color: var(--muted-foreground); font-size: 0.68rem; white-space: nowrap;
}
.accustomed::before { content: ""; position: absolute; left: calc(50% - 1px); bottom: 90%; width: 2px; height: 30px; background: var(--foreground) }

@container (width < 20rem) {
  .dial button { padding-inline: 0.45rem; font-size: 0.875rem }
  .notches { gap: 2px; margin-inline: 0.9rem }
}

.main-move { width: 100%; height: 2.9rem }
/* Where there's no dial, this takes up its room, so that the main button is always in the same place. */
.advice + .main-move { margin-top: calc(var(--dial-height) + var(--row-gap)) }
.nudge { position: relative; padding-bottom: 0.9rem; transition: none }
.nudge.now { border-color: var(--candle); background: color-mix(in srgb, var(--candle) 22%, transparent) }
.light { position: absolute; bottom: 5px; width: 10px; height: 10px; translate: -50% 0; border-radius: 50%; background: var(--muted-foreground) }
.now .light { background: var(--candle); box-shadow: 0 0 10px 2px var(--candle) }

.elsewhere { margin-top: auto; color: var(--muted-foreground) }
.elsewhere button { gap: 0.3em; color: var(--candle) }
.elsewhere button.trouble { color: var(--alarm) }

/* On a phone that's on its side, as in app.css, the panel is tighter so that all of it is in view. */
@media (max-height: 30rem) and (min-width: 35rem) {
  .tending { --row-gap: 0.25rem; min-height: 13rem; padding: 0.35rem 0.6rem; font-size: 0.875rem }
}

@media (forced-colors: active) {
  .notch { --tone: Highlight; --border: Canvas; border: 1px solid CanvasText; forced-color-adjust: none }
  .accustomed::before { background: CanvasText }
  .nudge { border-color: ButtonText; outline-color: CanvasText; background: ButtonFace; color: ButtonText; forced-color-adjust: none }
  .nudge.now { border-color: ButtonText; background: ButtonText; color: ButtonFace }
  .nudge .light { background: currentColor; color: inherit; box-shadow: none }
}
