.turn-bar { display: flex; flex-wrap: wrap; align-items: center; gap: 0.25rem; margin-bottom: 0.25rem; }
.turn { justify-content: space-between; min-width: 12rem; max-width: 100%; height: auto; padding-block: 0.2rem; border: 1px solid var(--plain); background: var(--plate); text-align: start; }
.whose, .option, .person, p { min-width: 0; white-space: normal; overflow-wrap: anywhere; }
.whose strong { color: var(--you); }

@media (max-width: 40rem) {
  .turn { flex-basis: 100%; }
  .ghost { padding-inline: 0.4rem; font-size: 0.875rem; }
}
