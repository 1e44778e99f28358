.chart { width: 100%; max-width: 29rem; margin-inline: auto; overflow: visible; font-size: 15px; text-anchor: middle }
text { fill: currentColor }

.axis, .guessing { stroke: var(--chalk); stroke-linecap: round }
.axis { stroke-width: 3 }
.guessing { stroke-width: 1.5; stroke-dasharray: 4 7; opacity: 0.6 }
.full-marks { fill: var(--chalk); opacity: 0.06 }
.faint { font-size: 14px; opacity: 0.8 }
.disguise { font: bold 19px var(--font-heading) }
.percent { font: bold 24px var(--font-heading); stroke: var(--slate); stroke-width: 5; paint-order: stroke }

.bar rect {
  fill: currentColor;
  stroke: currentColor;
  stroke-width: 2;
  transform-box: fill-box;
  transform-origin: bottom;
  animation: grow 0.9s ease-out;
}

.inverted { color: var(--gold) }
.inverted rect { fill: url(#hatching) }
.hatch { fill: var(--gold) }

@keyframes grow { from { scale: 1 0 } }
