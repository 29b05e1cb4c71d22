/*
  A phone held sideways has the cards on the right, and the rest beside them. Everything that's
  needed to play has to fit in 320 pixels of height, so the sizes here depend on each other.

  The query's width is the one at which style.css goes to one column, whose rules this builds on.
  Two other places go by the same sizes, and have to change with them:
  - the last query in src/views/top_bar.css, which is for tablets too;
  - `is_sideways` in src/views/scene.stet, which has them in pixels.

  This sheet comes before the others, so each selector has an extra class or tag to outrank theirs.
*/
@media (orientation: landscape) and (width < 62rem) and (height < 30rem) {
  body .page {
    --page-edge: 0.5rem;
    --column-gap: 0.5rem;
    --top-height: 2.6rem;
    padding-inline: var(--page-edge);
  }

  /* The right column's width. Each of these says how to measure the room between the page's edges. */
  .page main, .page .practice-bar { --ground-width: clamp(22rem, 0.58 * var(--room), 28rem); }

  .page main {
    --room: 100%;
    grid-template: "scores ground" auto "scene ground" auto "rhyme ground" 1fr / minmax(0, 1fr) var(--ground-width);
    column-gap: var(--column-gap);
  }

  .page .yard { display: contents; }

  /* Buttons are shorter, except for the one in a practice's bar, which is short already. */
  :is(.ground, dialog) .chunky { min-height: 2.25rem; padding-block: 0.2rem; }

  /* The top bar is one row. */
  .page .top { flex-wrap: nowrap; gap: 0.5rem; height: var(--top-height); padding: 0; }
  .page .top h1 { margin-right: 0; font-size: clamp(0.75rem, 2.2vw, 1.1rem); }
  .page .modes { flex-wrap: nowrap; order: 0; gap: 0.25rem; width: auto; }

  /* The left column has the scores, the picture and the rhyme. */
  .page .scene { grid-area: scene; overflow: hidden; border-radius: 16px; box-shadow: var(--lift); }
  .page .sheet { padding: 0.75rem; border-radius: 16px; }
  .page .sheet h2 { font-size: 1.2rem; }
  .page .sheet .words { font-size: 0.95rem; }

  /* On the smallest phones, that leaves no room for a look back's icon. */
  @media (width < 40rem) {
    .page .scorecard button svg { display: none; }
  }

  /* The right column stays in view, and fills the height under the top bar. */
  .page .ground {
    grid-area: ground;
    position: sticky;
    top: 0.5rem;
    align-self: start;
    container-type: inline-size;
    grid-template-rows: auto 1fr;
    gap: 0.25rem;
    min-height: calc(100dvh - var(--top-height) - 0.4rem);
    padding: 0.4rem 0.5rem 0.6rem;
    border-radius: 16px;
    background: var(--tarmac);
    box-shadow: var(--lift);
  }

  .page .queues { --unit: 10.6cqw; }
  .page .counter { width: 28cqw; }
  .page .counter .count b { display: inline; font-size: 1.3rem; }
  .page .counter .pips { margin-block: 2px; }
  .page .counter .outlook { padding-inline: 0.4rem; }

  .page .controls { grid-template-rows: 1fr auto auto auto; gap: 0.45rem; }
  .page .advice { min-height: 0; font-size: clamp(0.78rem, 3.7dvh, 0.95rem); line-height: 1.2; }
  .page .hand { --unit: clamp(2.5rem, 50dvh - 7.5rem, 16.5cqw); padding-top: 0.5rem; }
  .page .give { gap: 0; font-size: 0.88rem; line-height: 1.15; }

  .page .result { gap: 0.45rem; font-size: 0.88rem; line-height: 1.25; }
  .page .result h2 { font-size: 1.5rem; }

  /* The final screen's three buttons have to share a row. */
  .page .result .buttons { gap: 0.4rem; }
  .page .result .buttons .chunky { padding-inline: 2.5cqw; font-size: min(1rem, 3.8cqw); }

  /* There's no height to spare above the cards, so a practice's bar is at the foot of the left column. */
  .page .practice-bar {
    /* It's fixed, so its 100% is the whole window. */
    --room: calc(100% - 2 * var(--page-edge));
    position: fixed;
    inset: auto auto 0 var(--page-edge);
    flex-wrap: wrap;
    justify-content: space-around;
    width: calc(var(--room) - var(--column-gap) - var(--ground-width));
    margin: 0;
    padding: 0.2rem 0.2rem 0.4rem;
    border-bottom: 0;
    border-radius: 16px 16px 0 0;
  }

  .page .practice-bar p { font-size: 0.8rem; }

  /* The picture gets what the top bar, the scores and this bar leave, and the rhyme scrolls clear of it. */
  .page:has(.practice-bar) .scene { max-height: calc(100dvh - 11.25rem); }
  .page:has(.practice-bar) .sheet { margin-bottom: 3.5rem; }
}
