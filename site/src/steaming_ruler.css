.bench { display: grid; grid-template-columns: 1fr 12fr 1fr; align-items: end; gap: 0.3rem; }
svg { width: 100%; overflow: visible; }
.wood { fill: #e6c78c; stroke: var(--ink); stroke-width: 2; }
line { stroke: var(--ink); stroke-width: 2; }
text { font: 18px var(--font-heading); text-anchor: middle; }
.steam { fill: none; stroke: #93a7ad; stroke-width: 4; }
.asking .steam, .asking line { stroke: var(--you); stroke-width: 5; }

@media (prefers-reduced-motion: no-preference) {
  .mark, .steam { transition: translate 0.5s, d 0.5s, stroke 0.5s; }
}
