.preview { pointer-events: none }
.range { fill: none; stroke: var(--held); stroke-width: 1.5; opacity: 0.45 }
.landing { fill: var(--panel); stroke: var(--held); stroke-width: 3 }
.carried { --paint: var(--held-paint); opacity: 0.85 }
