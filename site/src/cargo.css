.cargo { stroke: #27313d; stroke-width: 1.5; stroke-linejoin: round }
.line, .sling { fill: none }
.sling { stroke: var(--ink) }
.keys { stroke-width: 6; stroke-dasharray: 3 3 3 7 }
