.thumbnails { display: inline-grid; grid-template-columns: 4rem 4rem; vertical-align: middle; }

/* A phone gets two short lines for each answer, in place of the table's own tall cards. */
@media (max-width: 40rem) {
  .answers :global(:is(table, thead, tbody)) { display: block; min-width: 0; }
  .answers :global(tr) {
    display: grid;
    grid-template-areas: "number more less less" "number verdict verdict after";
    grid-template-columns: 3.4rem 1fr 0.15fr 0.85fr;
    align-items: center;
    height: auto;
    padding-block: 0.2rem;
    border-bottom: 1px solid var(--rule);
    font-size: 0.8rem;
  }
  .answers :global(tr > *) { min-width: 0; height: auto; padding: 0; border: 0; background: none; box-shadow: none; font-size: inherit; white-space: normal; }
  .answers :global(th :is(button, span)) { height: auto; margin: 0; padding: 0; gap: 0; overflow: visible; text-align: inherit; white-space: normal; }
  .answers :global(th:first-child button) { flex-direction: row; }
  .answers :global(tr > :nth-child(1)) { grid-area: number; text-align: start; }
  .answers :global(tr > :nth-child(2)) { grid-area: more; }
  .answers :global(tr > :nth-child(3)) { grid-area: less; }
  .answers :global(tr > :nth-child(4)) { grid-area: verdict; }
  .answers :global(tr > :nth-child(5)) { grid-area: after; }
  .thumbnails { grid-template-columns: 3rem 3rem; }
}
