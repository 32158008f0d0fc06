rect { fill: #0b0f22; stroke: currentColor; stroke-width: 1.5; }
text { font-size: 18px; font-weight: 700; text-anchor: middle; fill: currentColor; }
.name-plate text { font-family: var(--font-heading); font-size: 19px; }
.caption text { fill: white; }
.backed rect { fill: currentColor; }
.backed text { fill: #0b0f22; }

@container (width < 40rem) {
  .name-plate, .caption { transform: translateY(-28px) scale(1.5); }

  /* In the last flight a lily may have all three. They're slimmer and closer, to clear its flower. */
  .last-flight .losses { transform: translateY(-8px) scale(1.5); }
  .last-flight .caption { transform: translateY(-16px) scale(1.5); }
  .last-flight .name-plate { transform: translateY(-24px) scale(1.5); }
  .last-flight rect { transform-box: fill-box; transform-origin: center; transform: scaleY(0.8); }
}
