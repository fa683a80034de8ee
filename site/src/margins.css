.margins { fill: none; stroke: transparent; stroke-width: calc(32px * var(--label-scale, 1)); cursor: pointer }
