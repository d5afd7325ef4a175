.visitor { stroke-linecap: round; stroke-linejoin: round; animation: arrive 1.2s }
.body { transition: translate 0.1s }
.calling .body { translate: 0 -4px }
.smoke { opacity: 0.5 }

@keyframes arrive { from { opacity: 0 } }
