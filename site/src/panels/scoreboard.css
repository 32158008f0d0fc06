header { display: flex; align-items: baseline; justify-content: space-between; margin-bottom: 0.5rem; }
h2 { margin: 0; font-size: 1.35rem; }
.basis { margin: 0; font: italic 1rem var(--font-heading); color: var(--muted-foreground); }
.scoreboard { margin-bottom: 0.6rem; }
.scoreboard :global(:is(th, td)) { height: auto; padding: 0.4rem 0.3rem; font-size: 0.875rem; white-space: nowrap; }
.scoreboard :global(tr) { --row-background: var(--background); }
.scoreboard :global(:is(th, td)) { background: var(--row-background); }
.scoreboard :global(td:last-child) { font-weight: 700; }
.scoreboard :global(tr:has(.backed)) { --row-background: #252c58; }

@media (width < 40rem), (height < 36rem), (orientation: portrait) and (height < 64rem) {
  header, .scoreboard { margin-bottom: 0; }
  h2, .basis { font-size: 0.85rem; }
  .scoreboard :global(:is(th, td)) { padding-block: 0; font-size: 0.75rem; line-height: 1.5; }
}
