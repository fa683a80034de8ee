.push { --tone: var(--push) }
.pull { --tone: var(--pull) }
.idle { --tone: var(--muted-foreground) }

/* A press goes through these to the bar below. */
.cable, .load, .trial-weight, .legend { pointer-events: none }

.cable { fill: none; stroke: var(--ink); stroke-width: 2 }
.trial-weight { fill: var(--ink) }
.trial-weight text { fill: var(--panel); font-size: 13px; font-weight: 700; text-anchor: middle }

.tag { cursor: pointer }
.tag > g { scale: var(--label-scale, 1) }
.tag rect { fill: var(--panel); stroke: var(--tone); stroke-width: 1.5 }
.tag text { fill: var(--tone); font-size: 13px; font-weight: 700; text-anchor: middle; dominant-baseline: central }
.worst rect { fill: var(--tone); stroke: var(--panel); stroke-width: 2.5 }
.worst text { fill: var(--panel); font-size: 16px }

.legend path { stroke: var(--tone); stroke-width: 9; stroke-linecap: round }
.legend text { fill: var(--ink); font-size: calc(7px + 9px * var(--label-scale, 1)); font-weight: 700; dominant-baseline: central }

@media (prefers-reduced-motion: no-preference) {
  .swaying { animation: sway 3s ease-in-out infinite }
}

@keyframes sway {
  25% { rotate: 4deg }
  75% { rotate: -4deg }
}
