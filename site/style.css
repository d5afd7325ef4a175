@import "stet/look";

/* This is --candle, spelled out because the palette is worked out at build time. */
@palette { color: #f5c777 }

/* It is always night here, so the page has only dark colors. */
:root:has(.dark) {
  color-scheme: dark;
  --background: #0b0d22;
  --card: #161936;
  --popover: #161936;
  --border: #2e3360;
  --faint-border: #23274c;
  --secondary: #2a2f5c;
  --muted: #2a2f5c;
  --accent: #323868;
  --foreground: #ecebfa;
  --muted-foreground: #a5a9d2;
  --candle: #f5c777;
  --alarm: #ff8a7a;
  --graph-gutter: 4.9rem;
  --font-heading: "Iowan Old Style", Palatino, Georgia, "Liberation Serif", serif;
}

/* Each pitch range has one color wherever it's shown. */
.high { --tone: #8fd8ee }
.middle { --tone: #e9d58a }
.low { --tone: #c4a3f5 }

h1, h2, p { margin: 0 }
h1, h2 { font-family: var(--font-heading); font-weight: 400; letter-spacing: 0 }
h2 { font-size: 1.2rem; line-height: 1.2 }
button { touch-action: manipulation }

.panel {
  display: flex; flex-direction: column; gap: 0.45rem; min-width: 0; padding: 0.7rem 0.95rem;
  border: 1px solid var(--faint-border); border-radius: 14px; background: var(--card);
}

.stir-number {
  display: grid; place-items: center; width: 1.15rem; height: 1.15rem; border-radius: 50%;
  background: var(--candle); color: var(--background); font-size: 0.7rem; font-weight: 700; line-height: 1;
}
.stir-number.awakening { border-radius: 4px; background: var(--alarm) }

.earned { color: var(--candle) }
.earned svg { fill: currentColor }

@media (prefers-reduced-motion: reduce) {
  * { animation: none !important }
}

/* Forced colors have none for an alarm. This red can be seen on both black and white. */
@media (forced-colors: active) {
  .panel { --alarm: #e8342a }
  .stir-number { border: 1px solid }
}
