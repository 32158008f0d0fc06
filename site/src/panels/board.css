.board { container-type: inline-size; }
.board :global(tr) { --row-background: var(--background); }
.board :global(tr:has(.backed)) { --row-background: #252c58; }
.board :global(:is(th, td)) { height: auto; background: var(--row-background); white-space: nowrap; }

.name { font-weight: 700; }
.backed::after { content: " ★" / " (your lily)"; }
