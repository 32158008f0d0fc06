.shell, .collar { fill: #8c4426; stroke: #1a0c0c; stroke-width: 0.7; }
.collar { fill: #c4683c; }
.legs { fill: none; stroke: #1a0c0c; stroke-width: 0.8; }
.wings { fill: #dcecff; opacity: 0.8; }

/* Pollen takes the color of the team that it would score for. */
.dusted .collar { fill: currentColor; }
.dusted .shell { fill: #351a14; stroke: currentColor; stroke-width: 1.1; }
.dusted .outside .shell { fill: currentColor; stroke: #1a0c0c; stroke-width: 0.7; }

/* A dark backing sets a beetle off from white petals, and a ring from the water. */
.backing { fill: #0b0f22; }
.splash { fill: none; stroke: currentColor; stroke-width: 1.3; stroke-dasharray: 3 1.5; }
