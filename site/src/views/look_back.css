.look-back { width: min(52rem, 100vw - 1rem); max-width: none; }
header { display: flex; flex-wrap: nowrap; align-items: center; justify-content: space-between; margin: 0; }
header button { margin: 0; }
header h2 { margin: 0; color: var(--soft-ink); font-size: 1rem; }
p { margin: 0; }
.verdict { font-size: 1.4rem; font-weight: 800; line-height: 1.2; }

.par { margin-top: 0.4rem; }

details { margin: 0; padding: 0; border: 0; }
summary { width: fit-content; gap: 0.5rem; padding-block: 0.4rem; color: var(--moe); font-weight: 700; }

/* Each line of the rhyme has a row. */
.how { display: grid; grid-template-columns: repeat(4, minmax(0, 7rem)); gap: 3px; margin: 0 0 0.3rem; padding: 0; list-style: none; }
.how li { margin: 0; padding-block: 0.25rem; border-radius: 6px; color: white; font-size: min(0.9rem, 3.4vw + var(--larger)); font-weight: 700; text-align: center; }
.how .left { background: var(--dot); }
.how .right { background: var(--moe); }

.mini { display: inline-grid; place-items: center; width: 1.7rem; height: 2rem; border: 2px solid transparent; border-radius: 5px; background: #e6e2d8; color: var(--soft-ink); font-size: 0.85rem; }
.mini.left { background: var(--dot); color: white; }
.mini.right { background: var(--moe); color: white; }
.mini.fits { border-color: var(--you); background: white; color: var(--ink); }
.cards { display: flex; gap: 2px; }

.did { font-weight: 700; }
.slip { display: flex; align-items: center; gap: 0.3rem; color: #8a3500; font-weight: 700; }

.try { margin: 0; font-weight: 700; white-space: nowrap; }

.beats { margin-top: 0.75rem; background: none; --row-background: var(--paper); }
.beats :global(th), .beats :global(td) { padding: 0.3rem 0.5rem; box-shadow: none; white-space: normal; }
.beats :global(th) { background: var(--paper); }
.beats :global(tr:has(.slip)) { --row-background: #ffe8d2; }

/* A slip has a stripe, and a heavier rule ends each line of the rhyme. In a table, the cells draw them. */
@media (width >= 46rem) {
  .beats :global(tr:has(.slip) > :first-child) { box-shadow: inset 4px 0 #8a3500; }
  .beats :global(tbody tr:nth-child(4n) > *) { border-bottom: 2px solid var(--soft-ink); }
}

/*
  On a phone each row is a grid, which draws its own stripe and rule. The beat, the two ropes, the
  hand and the safe beats are on its first line, and what the player did shares the second with the
  button. The table gives a cell its column's label as data-label, and a heading as aria-label.
*/
@media (width < 46rem) {
  .look-back { padding: 0.6rem; }
  .verdict { font-size: 1.15rem; }
  .mini { width: min(1.7rem, 7.6vw); font-size: min(0.85rem, 3.8vw); }
  .beats :global(:is(table, thead, tbody)) { display: block; }
  .beats :global(tr) { display: grid; grid-template-columns: 2rem 1fr 1fr 4.6fr 1.3fr; align-items: center; padding: 0.35rem 0.2rem 0.35rem 0.5rem; border-bottom: 1px solid #e6e2d8; background: var(--row-background); }
  .beats :global(tr:has(.slip)) { box-shadow: inset 4px 0 #8a3500; }
  .beats :global(tbody tr:nth-child(4n)) { border-bottom: 2px solid var(--soft-ink); }
  .beats :global(th), .beats :global(td) { display: block; height: auto; padding: 0; border: 0; }
  .beats :global(:is([data-label="Safe beats"], [aria-label="Safe beats"])) { text-align: center; }
  .beats :global(:is([data-label="What you did"], [aria-label="What you did"])) { grid-area: 2 / 1 / 3 / -1; }
  .beats :global(:is([data-label="Practice"], [aria-label="Practice"])) { grid-area: 2 / 1 / 3 / -1; place-self: start end; width: auto; max-width: none; margin-top: 0.25rem; }

  /* The margin keeps the words clear of the button. */
  .did { display: flex; align-items: center; min-height: 2.3rem; margin-right: 8rem; line-height: 1.1; }
  .beats :global(th) { font-size: 0.7rem; line-height: 1.1; }
  .beats :global(th:is([aria-label="What you did"], [aria-label="Practice"])) { position: absolute; clip-path: inset(50%); }
}

/* With larger text, the hand and the button each have a line of their own too. */
@media (width < 20rem) {
  .beats :global(tr) { grid-template-columns: repeat(3, 1fr) 1.3fr; row-gap: 0.25rem; }
  .beats :global(:is([data-label="Hand"], [aria-label="Hand"])) { grid-area: 2 / 1 / 3 / -1; }
  .beats :global(:is([data-label="What you did"], [aria-label="What you did"])) { grid-row: 3; }
  .beats :global(:is([data-label="Practice"], [aria-label="Practice"])) { grid-row: 4; justify-self: start; margin: 0; }
  .mini { width: 1.7rem; font-size: 0.85rem; }
  .did { min-height: 0; margin: 0; }
}
