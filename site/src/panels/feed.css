.feed {
  --call-padding: 0.9rem;
  flex: 1;
  min-height: 0;
  overflow: clip;
  mask-image: linear-gradient(to top, transparent, black var(--call-padding));
}

article { padding-block: var(--call-padding); border-top: 1px solid var(--border); opacity: 0.62; }
article.latest { border-top: 0; opacity: 1; animation: arrive 0.35s ease-out; }
h3, p { display: grid; grid-template-columns: 3.8rem 1fr; align-items: baseline; margin: 0; }
h3 { font-size: 1.35rem; line-height: 1.15; }
p { margin-top: 0.5rem; line-height: 1.4; }
time, b { font: 700 0.66rem var(--font-sans); letter-spacing: 0.06em; text-transform: uppercase; }
time { font-size: 0.8rem; color: var(--muted-foreground); }
.jacana b { color: var(--petal); }
.caiman b { color: #8fcfa8; }
.caiman span { font-style: italic; color: var(--muted-foreground); }

.mood-tense h3 span { color: #ffd3e2; font-style: italic; }
.mood-frantic h3 span { color: var(--petal); font-style: italic; rotate: -1.5deg; }
.mood-frantic .jacana span { font-weight: 700; }
.mood-frantic.latest h3 span { animation: shake 0.12s 6; }

@keyframes arrive { from { opacity: 0.3; translate: 0 -0.8rem; } }
@keyframes shake { 50% { rotate: 1.5deg; } }

@media (prefers-reduced-motion: reduce) {
  article.latest, .mood-frantic.latest h3 span { animation: none; }
}

@media (width < 40rem), (height < 36rem), (orientation: portrait) and (height < 64rem) {
  .feed { --call-padding: 0.5rem; }
  article { font-size: 0.85rem; }
  h3 { font-size: 1.1rem; }
  p { margin-top: 0.25rem; line-height: 1.3; }
}
