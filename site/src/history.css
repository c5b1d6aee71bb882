.thumbnails { display: inline-grid; grid-template-columns: 4rem 4rem; vertical-align: middle; }

/* A phone gets two short lines for each answer, in place of the table's own tall cards. */
@media (max-width: 40rem) {
  .answers :global(:is(table, thead, tbody)) { display: block; min-width: 0; }
  .answers :global(tr) {
    display: grid;
    grid-template-areas: "number more less less" "number verdict verdict after";
    grid-template-columns: 3.4rem 1fr 0.15fr 0.85fr;
    align-items: center;
    height: auto;
    padding-block: 0.2rem;
    border-bottom: 1px solid var(--rule);
    font-size: 0.8rem;
  }
  .answers :global(tr > *) { min-width: 0; height: auto; padding: 0; border: 0; background: none; box-shadow: none; font-size: inherit; white-space: normal; }
  .answers :global(th :is(button, span)) { height: auto; margin: 0; padding: 0; gap: 0; overflow: visible; text-align: inherit; white-space: normal; }
  .answers :global(tr > :nth-child(1)) { grid-area: number; text-align: start; }
  .answers :global(tr > :nth-child(2)) { grid-area: more; }
  .answers :global(tr > :nth-child(3)) { grid-area: less; }
  .answers :global(tr > :nth-child(4)) { grid-area: verdict; }
  .answers :global(tr > :nth-child(5)) { grid-area: after; }
  .thumbnails { grid-template-columns: 3rem 3rem; }

  /* The headings are on two lines too, and would read as one phrase without a box round each. */
  .answers :global(thead tr) {
    grid-template-areas: "number more less" "number verdict after";
    grid-template-columns: 3.15rem 1fr 1fr;
    align-items: stretch;
    gap: 0.25rem;
    padding-bottom: 0.4rem;
    font-size: 0.75rem;
    line-height: 1.2;
  }
  .answers :global(thead tr > *) { align-content: center; padding: 0.25rem; border: 1px solid var(--rule); border-radius: 6px; background: var(--paper); }
  .answers :global(th:first-child button) { flex-direction: column; }
}
