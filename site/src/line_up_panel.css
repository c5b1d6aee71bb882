.line-up { display: grid; grid-template-columns: repeat(auto-fill, minmax(10.5rem, 1fr)); gap: 0.5rem; margin: 0; padding: 0; list-style: none; }
.line-up li { margin: 0; padding: 0.5rem; border: 2px solid transparent; border-radius: 10px; text-align: center; overflow-wrap: anywhere; }
.line-up .chosen { border-color: var(--plain); background: var(--paper); }

@media (max-width: 40rem) {
  .line-up { grid-template-columns: minmax(0, 1fr); gap: 0.15rem; }
  .line-up li { display: grid; grid-template-columns: 4rem minmax(0, 1fr); align-items: center; gap: 0.6rem; padding: 0.25rem; text-align: start; }
  .line-up li > :last-child { display: grid; grid-template-columns: 1fr auto; align-items: center; font-size: 0.875rem; line-height: 1.3; }
  .name, .range { grid-column: 1 / -1; }
  .badge { grid-area: 2 / 2; font-size: 0.75rem; }
}
