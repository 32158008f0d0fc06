.report { display: grid; grid-template-columns: minmax(0, 1fr); gap: 1.3rem; }
h2 { margin: 0; font-size: 2.3rem; line-height: 1.05; color: var(--petal); }
h3 { margin: 0 0 0.6rem; font-size: 1.2rem; }
p { margin: 0.6rem 0 0; }
.key { font-size: 0.85rem; color: var(--muted-foreground); }
.advice { color: var(--foreground); }

.crowning { container-type: inline-size; }
.crowning h2 { margin-top: 0.7rem; font-size: min(2.3rem, 8.5cqw); text-align: center; }
.crowning + header h2 { font-size: 1.2rem; color: inherit; }

.banks { display: grid; grid-template-columns: repeat(5, 1fr); gap: 3px; margin: 0; text-align: center; }
.banks div { padding-block: 0.3rem; border-radius: 2px; background: var(--secondary); }
dt { font-size: 0.75rem; font-weight: 700; }
dd { margin: 0; font-size: 1.2rem; font-weight: 700; color: var(--gold); }

.options { display: grid; grid-template-columns: repeat(11, minmax(0, 1fr)); gap: 2px; }

.option {
  display: flex;
  flex-direction: column-reverse;
  gap: 2px;
  align-items: center;
  justify-content: flex-start;
  height: auto;
  padding: 0.25rem 0;
  border-radius: 3px;
  font-size: 0.8rem;
}

.option:hover, .option[aria-current] { background: var(--secondary); }
.block { width: 66%; height: 0.65rem; border: 1px solid var(--tint); border-radius: 1px; opacity: 0.55; }
.block.counts { background: var(--tint); opacity: 1; }
.setting { font-weight: 700; color: #ff8a5c; }
.score { font-weight: 700; }

/* High contrast takes away backgrounds, so this is drawn in the theme's own colors. The played
   column is framed, since on a fill its hollow blocks would look like the others' solid ones. */
@media (forced-colors: active) {
  .option { --tint: CanvasText; forced-color-adjust: none; }
  .option, .option:hover, .option[aria-current] { background: Canvas; color: CanvasText; outline-color: CanvasText; }
  .option[aria-current] { border-color: Highlight; box-shadow: 0 0 0 2px Highlight; }
  .block { opacity: 1; }
  .setting { color: inherit; }

  [aria-current] .setting {
    align-self: stretch;
    box-shadow: 0 0.25rem Highlight;
    background: Highlight;
    color: HighlightText;
    text-align: center;
  }
}
