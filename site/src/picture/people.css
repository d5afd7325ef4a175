.bed, .face, .ghost { stroke-linecap: round; stroke-linejoin: round }

.head { transform-origin: 48px -62px; rotate: -38deg; transition: rotate 0.5s, translate 0.3s }
.restless .head { rotate: -24deg }
.stirring .head { rotate: -12deg; translate: 2px -5px }
.awake .head { rotate: 0deg; translate: 6px -16px }

.quilt { transform-origin: 0 -16px; animation: breathe 2.4s ease-in-out infinite alternate }
.stirring .quilt { animation-duration: 0.6s }
.snore { fill: none; stroke: #dfe4ff; stroke-width: 2; animation: drift 4.8s linear infinite }

.sheet { transition: scale 0.2s; animation: float 1.2s ease-in-out infinite alternate }
.faces-left { scale: -1 1 }

@keyframes breathe { to { scale: 1 1.07 } }
@keyframes float { to { translate: 0 -4px } }
@keyframes drift {
  from { opacity: 0 }
  25% { opacity: 1 }
  to { opacity: 0; translate: 34px -40px }
}
