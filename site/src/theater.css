figcaption { font-weight: 600; overflow-wrap: anywhere; }

.stages { display: grid; grid-template-columns: repeat(2, minmax(0, 20rem)); justify-content: space-evenly; text-align: center; }
.controls { display: grid; grid-template-columns: 7rem 1fr; align-items: center; gap: 1rem; }

.frames { display: grid; grid-template-columns: repeat(9, 1fr); }
.frames div { padding: 0.2rem; border-radius: 10px; }
.middle { background: color-mix(in srgb, currentColor 13%, transparent); }

@media (max-width: 40rem) {
  .frames { grid-template-columns: repeat(3, 1fr); }
}
