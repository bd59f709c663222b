.hints { pointer-events: none }
.patch { fill-opacity: 0.3; stroke-width: 9 }
.dashes { fill: none; stroke: #fff; stroke-width: 4; stroke-dasharray: 12 10 }

text {
  fill: var(--ink);
  stroke: var(--paper);
  stroke-width: 5;
  stroke-linejoin: round;
  paint-order: stroke;
  font: italic 700 21px var(--font-heading);
  text-anchor: middle;
}
