.season-board { container-type: inline-size; }
.season-board :global(tr) { --row-background: var(--background); }
.season-board :global(tr:has(.backed)) { --row-background: #252c58; }
.season-board :global(td:nth-last-child(2)) { font-weight: 700; }

.season-board :global(:is(th, td)) {
  height: auto;
  padding: 0.15rem 1.1cqw;
  background: var(--row-background);
  font-size: min(0.85rem, 4.1cqw);
  white-space: nowrap;
}
