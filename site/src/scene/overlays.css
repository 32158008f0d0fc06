.scent { fill: none; stroke: #ffd9ec; stroke-width: 4.5; stroke-dasharray: 5 4; }
.caption rect { fill: #0b0f22; stroke: currentColor; stroke-width: 1.5; }
.caption text { font-size: 18px; font-weight: 700; text-anchor: middle; fill: white; }

@container (width < 40rem) {
  .caption g { transform: translateY(-28px) scale(1.5); }
}
