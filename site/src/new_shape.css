.new-bar, .new-joint { cursor: pointer }
.changed { --paint: var(--held-paint) }
.refused-bar { --paint: color-mix(in oklab, var(--push) 55%, white) }
.refused-bar, .reason { pointer-events: none }

.head { scale: var(--label-scale, 1) }
.head circle { fill: var(--held-paint); stroke: #27313d; stroke-width: 2.5 }
.head text { fill: #27313d; font-size: 15px; font-weight: 800; text-anchor: middle; dominant-baseline: central }
