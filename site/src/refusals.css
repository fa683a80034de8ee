.cross { stroke: var(--push); stroke-width: 4; stroke-linecap: round }

.gap { pointer-events: none }
.gap path { stroke: var(--push); stroke-width: 4; stroke-dasharray: 5 4 }
.gap circle { fill: var(--push); stroke: var(--panel); stroke-width: 2 }

.label {
  fill: var(--push);
  stroke: var(--panel);
  stroke-width: 5;
  stroke-linejoin: round;
  paint-order: stroke;
  font-size: calc(14px * var(--label-scale, 1));
  font-weight: 700;
  text-anchor: middle;
}

/* It keeps its size on the screen when the picture steps back. */
.gap .label { font-size: calc(19px * var(--label-scale, 1) * var(--zoom)) }
