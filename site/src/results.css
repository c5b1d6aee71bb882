.verdict { text-align: center; }
.row { justify-content: center; }
.portraits { display: grid; grid-template-columns: 1fr 2.2fr 1fr; align-items: center; gap: 3%; width: min(100%, 46rem); margin-inline: auto; }
.moon { display: grid; align-items: center; aspect-ratio: 1; padding: 0 2% 6% 8%; border-radius: 50%; background: #f6dc9a; }

dl { display: flex; flex-wrap: wrap; justify-content: center; gap: 0.5rem 2.25rem; margin: 0; }
dl div { display: block; }
dt { color: var(--plain); font-size: 0.875rem; font-weight: 400; }
dd { margin: 0; font-weight: 600; }
