.trophy { display: block; width: 100%; height: auto; max-height: calc(100svh - var(--covered) - 8rem); }
.raised { filter: drop-shadow(0 0 2px #060918) drop-shadow(0 0 4px #060918); }
.jewel circle { fill: #0b0f22; }
