path { fill: none; stroke-linecap: round }
.edge { stroke: var(--outline) }
.paint { stroke: var(--paint, var(--steel)); transition: stroke 0.5s }
.rivets { stroke: #27313d70; stroke-width: 3.5; stroke-dasharray: 0 20 }

@media (prefers-reduced-motion: no-preference) {
  .turning {
    animation: swing 0.55s cubic-bezier(0.5, 0, 0.3, 1.12);
    transition: rotate var(--turn-time, 0s) ease-in-out;
  }
}

@keyframes swing {
  from { rotate: var(--from) }
}
