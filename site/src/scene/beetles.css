.shell, .collar { fill: #8c4426; stroke: #1a0c0c; stroke-width: 0.7; }
.collar { fill: #c4683c; }
.legs { fill: none; stroke: #1a0c0c; stroke-width: 0.8; }
.wings { fill: #dcecff; opacity: 0.8; }

/* Pollen takes the color of the team that it would score for. */
.dusted .collar { fill: currentColor; }
.dusted .shell { fill: #351a14; stroke: currentColor; stroke-width: 1.1; }

.splash { fill: none; stroke: #a8d0f4; stroke-width: 1.6; stroke-dasharray: 3 1.5; }
.ditched { opacity: 0.7; }
