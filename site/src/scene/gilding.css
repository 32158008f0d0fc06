.gold { fill: #f7c53c; stroke: #6e4a08; stroke-width: 0.6; }
.shade-1 { fill: #ffdf70; }
.shade-2 { fill: #e3a622; }
.shade-3 { fill: #ffd04e; }
.kindling { stroke: #ff4a1c; stroke-width: 2.4; }
.banked { fill: #0cb48c; stroke: #f7c53c; stroke-width: 1; }
.shut-rival .gold { fill-opacity: 0.72; }

.socket { fill: #060918; fill-opacity: 0.45; stroke: currentColor; stroke-opacity: 0.4; stroke-width: 0.6; }
.wall { fill: var(--background); }
.bed { stroke: #171d3c; stroke-width: 8.2; stroke-dasharray: 8.2 1.4; }

text { text-anchor: middle; }
.title, .banked-key { font: italic 21px var(--font-heading); fill: var(--foreground); }
.keyed .title { text-anchor: end; }
.banked-key { text-anchor: start; fill: #0cb48c; }
.count { font-size: 18px; font-weight: 700; fill: #0b0f22; dominant-baseline: central; }

@container (width < 40rem) {
  .title, .banked-key { font-size: 32px; translate: 0 7px; }
  .keyed > text { font-size: 29px; }
  .count { font-size: 29px; }
}
