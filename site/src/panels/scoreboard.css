header { display: flex; align-items: baseline; justify-content: space-between; margin-bottom: 0.5rem; }
h2 { margin: 0; font-size: 1.35rem; }
.basis { margin: 0; font: italic 1rem var(--font-heading); color: var(--muted-foreground); }
.scoreboard { margin-bottom: 0.6rem; }
.scoreboard :global(:is(th, td)) { padding: 0.4rem 0.7cqw; font-size: 0.875rem; }
.scoreboard :global(thead th) { font-size: min(0.875rem, 3.9cqw); }
.scoreboard :global(td:last-child) { font-weight: 700; }

/* The patch hangs into the cell's padding, so that its figure stays in line with the others. */
.short { margin-right: -0.7cqw; padding-inline: 0.7cqw; border-radius: 2px; background: #ffd3e2; color: #7a0c30; }
.short::before { content: "▼" / ""; margin-right: 0.1em; font-size: 0.75em; }

@media (width < 40rem), (height < 36rem), (orientation: portrait) and (height < 64rem) {
  header, .scoreboard { margin-bottom: 0; }
  h2, .basis { font-size: 0.85rem; }
  .scoreboard :global(:is(th, td)) { padding-block: 0; font-size: 0.75rem; line-height: 1.5; }
  .scoreboard :global(thead th) { font-size: min(0.75rem, 3.9cqw); }
}
