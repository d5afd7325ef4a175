.ripple { fill: none; stroke: var(--tone); stroke-width: 2.5; opacity: 0; animation: spread 1.1s ease-out }
.ripple.masked { stroke-opacity: 0.3 }
.ripple.sudden { stroke: var(--alarm); stroke-width: 5 }
.ripple.missed { stroke: var(--alarm); stroke-width: 3; stroke-dasharray: 4 9; animation-name: collapse }
.note { fill: var(--tone); opacity: 0; animation: rise 1.1s linear }

@keyframes spread { from { scale: 0.25; opacity: 0.9 } }
@keyframes collapse { from { opacity: 1 } to { scale: 0.3 } }
@keyframes rise { 25% { opacity: 0.9 } to { translate: 12px -26px } }
