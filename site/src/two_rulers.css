svg { display: block; width: calc(100% - 24px); margin: 0.25rem 12px; overflow: visible; }
text { font: 15px var(--font-heading); text-anchor: middle; dominant-baseline: central; }
.owner, .clearest p { font-weight: 600; overflow-wrap: anywhere; }

.wood rect { width: calc(100% + 24px); fill: color-mix(in srgb, currentColor 18%, var(--plate)); }
.wood rect, .wood line { stroke: currentColor; stroke-width: 1.5; }

.join line { stroke: var(--plain); stroke-dasharray: 2 3; }
.differs line { stroke: var(--ink); stroke-width: 2.5; stroke-dasharray: none; }
circle { fill: var(--ink); }
.named circle { stroke: var(--plate); stroke-width: 3; }
.named text { fill: var(--plate); font-weight: 700; }

.clearest { display: grid; grid-template-columns: minmax(6rem, 11rem) minmax(0, auto); align-items: center; justify-content: center; gap: 1rem; }
h4 { margin: 0 0 0.25rem; font-family: var(--font-heading); font-size: 1.1rem; }
.alike, .caption { text-align: center; }
.alike { font-weight: 600; }

@media (max-width: 40rem) {
  .clearest { grid-template-columns: 6rem minmax(0, 1fr); }
}
