.loose { --paint: var(--held-paint); --turn-time: 0.4s; pointer-events: none }
.reach { fill: color-mix(in srgb, var(--held) 5%, transparent); stroke: var(--held); stroke-width: 1.5; stroke-dasharray: 3 6; opacity: 0.8 }

.outline { fill: none; stroke: var(--held); stroke-width: 2.5; stroke-dasharray: 10 6; pointer-events: none }
.swing:hover .outline { stroke-width: 5; stroke-dasharray: none }

.target { cursor: pointer }
.touch { fill: transparent }
.spot { scale: var(--label-scale, 1); fill: var(--held); stroke: var(--panel); stroke-width: 2.5; stroke-linecap: round; transition: scale 0.15s }
.target:hover .spot { scale: calc(var(--label-scale, 1) * 1.25) }

.refused { pointer-events: none }
.refused .outline { stroke: var(--ink); stroke-width: 1.5; opacity: 0.35 }
