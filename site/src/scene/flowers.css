text { font-family: var(--font-heading); font-weight: 700; text-anchor: middle; }
.petal :global(path:first-child) { stroke: #2c1c40; stroke-width: 0.9; stroke-linejoin: round; }
.mystery { font-size: 52px; fill: #7a1c4e; stroke: #fff3f8; stroke-width: 5; paint-order: stroke; }
.cutaway { fill: #a04a74; stroke: #4a1030; stroke-width: 2; }
.cutaway-ring { fill: none; stroke: #e592b6; stroke-width: 5.6; stroke-dasharray: 6 1; }
.cutaway-ring:nth-child(odd) { stroke: #f0a8c6; }
