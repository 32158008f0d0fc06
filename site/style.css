@import "stet/look";

@palette { color: #e85d97; gray: cool }

:root {
  --font-heading: "Iowan Old Style", "Palatino Linotype", Palatino, Georgia, "Liberation Serif", serif;
  --font-size: 0.95rem;
  --radius: 4px;
  color-scheme: dark;
}

.league {
  --secondary: #232a50;
  --accent: #313a6a;
  --muted: #141a35;
  --background: #0b0f22;
  --card: #141a35;
  --border: #2a3156;
  --foreground: #f4efe6;
  --muted-foreground: #b0b6d4;
  --petal: #ff8fba;
  --gold: #f5c242;
  --transport-height: 3rem;
  --account-height: 2.4rem;

  /* How much of the window's height the stage takes from the story, and the mosaic's shape. */
  --covered: 0px;
  --mosaic-ratio: 1.379;

  /* What the stage has to leave for the standings and the longest call. */
  --least-booth: 26rem;

  display: grid;
  grid-template-columns: clamp(min(23.5rem, 57vw), 29vw, 30rem) minmax(0, 1fr);
  grid-template-areas: "story stage";
  background: var(--background);
}

/* The scroll position is the clock, so the browser mustn't adjust it when the words change. */
html { overflow-anchor: none; scroll-behavior: auto; }

h1, h2, h3 { font-family: var(--font-heading); }

.stage {
  grid-area: stage;
  position: sticky;
  top: 0;
  z-index: 5;
  display: grid;
  place-items: center;
  height: 100svh;
  padding-right: 1.25rem;
  container-type: size;
  background: var(--background);
}

.screen {
  width: min(100cqw, (100cqh - var(--transport-height) - var(--account-height)) * var(--mosaic-ratio));
  container-type: inline-size;
}

.mosaic { display: block; width: 100%; height: auto; user-select: none; }

.story { grid-area: story; padding-inline: clamp(1rem, 2vw, 2rem); }
.chapter-page { min-height: calc(100svh - var(--covered)); padding-block: 1.25rem; align-content: center; }
#report { scroll-margin-top: var(--covered); }
#booth > button { margin-bottom: 1rem; }

#booth {
  position: sticky;
  top: var(--covered);
  display: flex;
  flex-direction: column;
  height: calc(100svh - var(--covered));
  padding-top: clamp(0.3rem, (100svh - var(--covered) - 36rem) / 6, 4rem);
}

/* The standings and the commentary are set smaller at these sizes. */
@media (width < 40rem), (height < 36rem), (orientation: portrait) and (height < 64rem) {
  .league { --least-booth: 19rem; }
  #booth > button { height: 1.75rem; min-height: 0; margin-bottom: 0.25rem; padding-block: 0; }
}

@media (orientation: portrait) {
  .league {
    --transport-height: 2.6rem;
    --account-height: 1.8rem;
    --full-stage: calc(100vw / var(--mosaic-ratio) + var(--transport-height) + var(--account-height));
    --covered: min(var(--full-stage), clamp(40svh, 100svh - var(--least-booth), 60svh));
  }

  .league { display: block; }
  .stage { height: var(--covered); padding: 0; box-shadow: 0 1px var(--border); }
  .story { max-width: 40rem; margin-inline: auto; }
  .story :is(button, input) { scroll-margin-top: var(--covered); }
}
