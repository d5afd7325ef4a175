.prop { stroke-linecap: round; stroke-linejoin: round }
.prop * { transition: rotate 0.3s, translate 0.3s, scale 0.1s, fill 0.6s }

.glow { fill: #3a2c38 }
.on .glow { fill: #ffb45c }
.on .blades { animation: spin 0.5s linear infinite }
.on .pendulum { transform-origin: 0 -74px; animation: wobble 0.6s ease-in-out infinite alternate }

.drop { opacity: 0 }
.dangling { transform-origin: 0 -106px }
.sounding .drop { opacity: 1; translate: 0 20px }
.sounding .dangling { rotate: 9deg }
.sounding .jumpy { scale: 1.06 0.97 }
.sounding .flapping { scale: 0.6 1 }
.sounding .rocking { rotate: -8deg }

.leaf { transform-origin: 23px 0 }
.faltering .leaf { animation: swing 0.6s ease-in-out infinite alternate }
.faltering .cat { translate: -16px 0 }
.faltering .precarious { animation: wobble 0.2s ease-in-out infinite alternate }
.sounding .precarious { rotate: -100deg; translate: -30px 26px }

@keyframes spin { to { rotate: 360deg } }
@keyframes wobble { from { rotate: -8deg } to { rotate: 8deg } }
@keyframes swing { from { scale: 0.25 1 } to { scale: 0.6 1 } }
