.verdict { text-align: center; overflow-wrap: anywhere; }
.portraits { display: grid; grid-template-columns: repeat(2, minmax(0, 18rem)); justify-content: space-evenly; gap: 0.75rem; }
.disc { display: grid; align-items: center; aspect-ratio: 1; margin-bottom: 0.5rem; padding: 0 2% 6% 8%; border-radius: 50%; background: color-mix(in srgb, currentColor 15%, transparent); }
