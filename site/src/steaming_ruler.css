.bench { display: grid; grid-template-columns: 1fr 12fr 1fr; align-items: end; gap: 0.3rem; }
svg { width: 100%; overflow: visible; }
.wood { fill: #e6c78c; stroke: var(--ink); stroke-width: 2; }
line { stroke: var(--ink); stroke-width: 2; }
text { font: 18px var(--font-heading); text-anchor: middle; }
.steam { fill: none; stroke: #93a7ad; stroke-width: 4; }
.asking .steam, .asking line { stroke: var(--you); stroke-width: 5; }

@media (prefers-reduced-motion: no-preference) {
  .mark, .steam { transition: translate 0.5s, d 0.5s, stroke 0.5s; }
}

@media (max-width: 40rem) {
  .bench { grid-template-columns: 1fr 4fr 1fr; }
  svg { grid-area: 1 / 1 / 2 / 4; }
  .bench > :global(svg:last-child) { grid-column: 3; }
  text { font-size: 30px; translate: 0 4px; }
}
