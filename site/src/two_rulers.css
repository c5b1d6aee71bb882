svg { display: block; width: 100%; overflow: visible; }
text { font: 18px var(--font-heading); text-anchor: middle; dominant-baseline: central; }
.owner, .clearest p { font-weight: 600; overflow-wrap: anywhere; }

.wood rect { fill: color-mix(in srgb, currentColor 18%, var(--plate)); }
.wood rect, .wood line { stroke: currentColor; stroke-width: 1.5; vector-effect: non-scaling-stroke; }

.join line { stroke: var(--plain); stroke-width: 1; stroke-dasharray: 2 3; vector-effect: non-scaling-stroke; }
.differs line { stroke: var(--ink); stroke-width: 3; stroke-dasharray: none; }
.differs circle { r: 6px; fill: var(--ink); }
.named circle { r: 17px; fill: var(--ink); stroke: var(--plate); stroke-width: 3; }
.named text { fill: var(--plate); font-weight: 700; }

.clearest { display: grid; grid-template-columns: minmax(6rem, 11rem) minmax(0, auto); align-items: center; justify-content: center; gap: 1rem; }
h4 { margin: 0 0 0.25rem; font-family: var(--font-heading); font-size: 1.1rem; }
.alike, .caption { text-align: center; }
.alike { font-weight: 600; }

@media (max-width: 40rem) {
  text { font-size: 32px; }
  .differs circle { r: 9px; }
  .named circle { r: 28px; }
  .clearest { grid-template-columns: 6rem minmax(0, 1fr); }
}
