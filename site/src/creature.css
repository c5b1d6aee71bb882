.creature { display: block; width: 100%; height: auto; }
.shadow { fill: rgb(70 45 20 / 0.14); }
.ink { fill: none; stroke: var(--ink); stroke-width: 4.5; stroke-linejoin: round; }
