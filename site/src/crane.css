/* The nearer a bar is to its limit, the deeper its color. */
.push { --paint: color-mix(in oklab, #e0240f calc(50% + var(--share) / 2), white) }
.pull { --paint: color-mix(in oklab, #0b5fe6 calc(50% + var(--share) / 2), white) }
.idle { --paint: #c5c9cf }

.member { cursor: pointer; outline: none }
.member[aria-pressed="true"] { --paint: var(--held-paint) }

.glow { stroke: var(--held); stroke-width: 28; opacity: 0; pointer-events: none }
.member:focus-visible .glow { opacity: 0.7 }

@media (hover: hover) {
  .member:hover .glow { opacity: 0.3 }
}

/* The crane as it stands shows faintly under a change. */
.faded:not(:focus-visible) { opacity: 0.28 }
.joint.faded:not(:focus-visible) { opacity: 0.6 }

.joint { cursor: pointer; outline: none }
.touch { fill: transparent }

.head { scale: var(--label-scale, 1); transition: scale 0.15s }
.head circle { fill: #fffdf8; stroke: #27313d; stroke-width: 2.5 }
.head text { fill: #27313d; font-size: 15px; font-weight: 800; text-anchor: middle; dominant-baseline: central }

.joint:hover .head, .joint:focus-visible .head { scale: calc(var(--label-scale, 1) * 1.25) }
.joint:focus-visible .head circle { stroke: var(--pull); stroke-width: 4 }
.joint[aria-pressed="true"] .head circle { fill: var(--held) }
.joint[aria-pressed="true"] .head text { fill: var(--panel) }

/* A new joint appears once its bars have met. */
@media (prefers-reduced-motion: no-preference) {
  .made .head { animation: appear 0.2s 0.45s backwards }
}

@keyframes appear {
  from { scale: 0 }
}
