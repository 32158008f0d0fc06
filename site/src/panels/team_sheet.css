.sheet { display: grid; grid-template-columns: minmax(0, 1fr); gap: clamp(0.7rem, 2.4svh, 1.6rem); }
h1 { margin: 0; font-size: clamp(2.2rem, min(6.4svh, 15vw), 3.6rem); line-height: 1; color: var(--petal); outline: 0; }
h1 small { display: block; font: italic 400 0.48em / 1.2 var(--font-heading); letter-spacing: 0; color: var(--foreground); }
h1 span { display: block; clear: right; }
header button { float: right; }
header p { margin: 0.7rem 0 0; line-height: 1.4; }

fieldset { display: block; min-width: 0; margin: 0; padding: 0; border: 0; }
legend { margin-bottom: 0.4rem; padding: 0; font: 700 1.2rem var(--font-heading); }
fieldset p { margin: 0.4rem 0 0; font-size: 0.85rem; color: var(--muted-foreground); }

.choices { display: grid; grid-template-columns: repeat(5, 1fr); gap: 3px; container-type: inline-size; }

.choice {
  --tint: var(--petal);
  position: relative;
  display: flex;
  flex-direction: column;
  gap: 0.15rem;
  align-items: center;
  justify-content: center;
  margin: 0;
  padding: 0.5rem 0.1rem;
  border-bottom: 3px solid var(--tint);
  border-radius: 2px;
  background: var(--secondary);
  font: 700 min(0.8rem, 3.2cqw) / 1.2 var(--font-sans);
  text-align: center;
}

.choice:where(:has(:enabled)):hover { background: var(--accent); }
.choice:has(:checked) { background: var(--tint); color: var(--background); }
.choice:has(:focus-visible) { outline: 2px solid var(--foreground); outline-offset: 1px; }
.choice input { position: absolute; inset: 0; width: 100%; height: 100%; margin: 0; opacity: 0; cursor: pointer; }
.choice input:disabled { cursor: default; }
.choice small { color: inherit; font-size: inherit; font-weight: 400; }

.choices:has(.challenger) { margin-top: 1rem; }

.challenger {
  position: absolute;
  inset: auto 0 100%;
  border-radius: 2px 2px 0 0;
  background: var(--tint);
  color: var(--background);
  line-height: 1.1rem;
}

dl { display: flex; justify-content: space-between; margin: 0.4rem 0 0; }
dt { font-size: 0.72rem; color: var(--muted-foreground); }
dd { margin: 0; font-weight: 700; }

fieldset :global([type="range"]) { display: block; width: 100%; }
.budget { display: flex; justify-content: space-between; }
output, .burn b { color: #ff8a5c; }
.food b { color: var(--gold); }

/* High contrast takes away backgrounds, so the choice is marked in the theme's own colors. */
@media (forced-colors: active) {
  .choice:has(:checked) { forced-color-adjust: none; border-color: Highlight; background: Highlight; color: HighlightText; }
  .choice:has(:focus-visible) { outline-color: CanvasText; }
}
