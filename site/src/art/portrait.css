.portrait { display: block; width: 100%; border: 2px solid var(--ink); border-radius: 50%; background: #cfe3d8 }

.guide { fill: none; stroke: #d81e3f; stroke-width: 2; filter: drop-shadow(0 0 1px white); animation: mark 0.6s }
.guide path { stroke-dasharray: 7 4 }

@keyframes mark { from { opacity: 0 } }
