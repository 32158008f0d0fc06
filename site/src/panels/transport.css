.transport { display: flex; align-items: center; gap: 1rem; height: var(--transport-height); }
button { min-width: 5.4rem; }
p { display: flex; align-items: baseline; gap: 0.6rem; margin: 0; white-space: nowrap; }
.clock { font-size: 1.25rem; font-variant-numeric: tabular-nums; }
.chapter { width: 5.6rem; }
.chapter, .venue { font: italic 1rem var(--font-heading); color: var(--muted-foreground); white-space: nowrap; }
.transport :global(input) { flex: 1; min-width: 0; }

@media (orientation: portrait) {
  .transport { padding-inline: 0.6rem; }
}

@container (width < 40rem) {
  .transport { gap: 0.6rem; }
  .clock { font-size: 1rem; }
  .venue { display: none; }
}

@container (width < 21rem) {
  .chapter { display: none; }
}
