.scorecard {
  grid-area: scores;
  display: grid;
  grid-template-columns: repeat(4, 1fr);
  gap: 4px;
  margin: 0;
  padding: 6px;
  border-radius: 20px;
  background: var(--paper);
  box-shadow: var(--lift);
  text-align: center;
}

.scorecard > div { position: relative; display: block; min-height: 5.4rem; padding: 0.5rem 0; border-radius: 14px; }
dt, small { color: inherit; font-size: 0.75rem; }
dd { margin: 0; }
b, small { display: block; }
b { font-size: 1.75rem; line-height: 1.2; }

/* The button that looks back covers the whole of its turn's box. */
.scorecard > div:has(button) { background: #f7f0df; }
.scorecard > div:has(button:hover) { background: #efe0bd; }
.scorecard > div:has(button:focus-visible) { outline: 2px solid var(--ink); }
button { position: static; display: inline-flex; align-items: center; gap: 0.2em; outline: none; font: inherit; text-decoration: underline; white-space: nowrap; cursor: pointer; }
button::after { content: ""; position: absolute; inset: 0; }
button :global(svg) { width: 1em; height: 1em; }

.current { background: var(--you); }
.total { background: var(--tarmac); color: var(--chalk); }
.later { color: #b9b2a4; }
.pot { animation: grow 0.4s ease-out; }

@keyframes grow {
  from { scale: 1.5; }
}

@media (width < 62rem) {
  .scorecard { padding: 4px; border-radius: 16px; }
  .scorecard > div { min-height: 0; padding: 0.2rem 0; border-radius: 12px; line-height: 1.2; }
  dt, small { font-size: 0.68rem; }
  b { font-size: 1.15rem; line-height: 1.1; }
}

@media (width < 20rem) {
  button :global(svg) { display: none; }
}
