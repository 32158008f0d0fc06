text { font-size: 18px; font-weight: 700; text-anchor: middle; fill: currentColor; }
.plate { fill: #0b0f22; stroke: currentColor; stroke-width: 1.5; }
.sign { color: white; }
.landed rect { stroke: #0b0f22; stroke-width: 2; }
.landed text { fill: #0b0f22; }

@container (width < 40rem) {
  .sign { transform: scale(1.5); }

  /* A lily now has up to three plates. They're cut slimmer and closed up, to clear its flower. */
  .losses { transform: translateY(-8px) scale(1.5); }
  :global(.mosaic.last-flight .caption g) { transform: translateY(-16px) scale(1.5); }
  :global(.mosaic.last-flight .name-plate) { transform: translateY(-24px) scale(1.5); }

  :global(.last-flight :is(.losses, .caption, .name-plate) rect) {
    transform-box: fill-box;
    transform-origin: center;
    transform: scaleY(0.8);
  }
}
