.loose { --paint: var(--held-paint); --turn-time: 0.4s; pointer-events: none }
.reach { fill: color-mix(in srgb, var(--held) 5%, transparent); stroke: var(--held); stroke-width: 1.5; stroke-dasharray: 3 6; opacity: 0.8 }

.outline { fill: none; stroke: var(--held); stroke-width: 2.5; stroke-dasharray: 10 6; pointer-events: none }
.swing:hover .outline { stroke-width: 5; stroke-dasharray: none }

.target { cursor: pointer }
.touch { fill: transparent }
.spot { scale: var(--label-scale, 1); fill: var(--held); stroke: var(--panel); stroke-width: 2.5; stroke-linecap: round; transition: scale 0.15s }
.target:hover .spot { scale: calc(var(--label-scale, 1) * 1.25) }

.refused, .gap { pointer-events: none }
.refused .outline { stroke: var(--ink); stroke-width: 1.5; opacity: 0.35 }
.cross { stroke: var(--push); stroke-width: 4; stroke-linecap: round }

.gap path { stroke: var(--push); stroke-width: 4; stroke-dasharray: 5 4 }
.gap circle { fill: var(--push); stroke: var(--panel); stroke-width: 2 }

.label {
  fill: var(--push);
  stroke: var(--panel);
  stroke-width: 5;
  stroke-linejoin: round;
  paint-order: stroke;
  font-size: calc(14px * var(--label-scale, 1));
  font-weight: 700;
  text-anchor: middle;
}

/* It keeps its size on the screen when the picture steps back. */
.gap .label { font-size: calc(19px * var(--label-scale, 1) * var(--zoom)) }
