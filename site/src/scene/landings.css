text { font-size: 18px; font-weight: 700; text-anchor: middle; fill: currentColor; }
.plate { fill: #0b0f22; stroke: currentColor; stroke-width: 1.5; }
.sign { color: white; }
.landed rect { stroke: #0b0f22; stroke-width: 2; }
.landed text { fill: #0b0f22; }

@container (width < 40rem) {
  .sign { transform: scale(1.5); }
}
