.season-board :global(:is(th, td)) { padding: 0.15rem 1.1cqw; font-size: min(0.85rem, 4.1cqw); }
.season-board :global(td:nth-last-child(2)) { font-weight: 700; }
