.scent { fill: none; stroke: #ffd9ec; stroke-width: 4.5; stroke-dasharray: 5 4; }
