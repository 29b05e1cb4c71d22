.top { display: flex; align-items: center; gap: 0 1.5rem; padding: 0.6rem 0.25rem; }

h1 { display: flex; align-items: center; gap: 0.35em; color: var(--ink); font-size: 1.55rem; font-weight: 800; line-height: 1; }
h1 img { width: 1.6em; height: 1.6em; }

.modes { flex: none; display: flex; align-items: center; gap: 0.75rem; }
.deals { display: flex; gap: 0.25rem; }
.tools { flex: none; display: flex; margin-left: auto; }
.ghost { background: none; color: var(--ink); }
.ghost:hover { background: #efe0bd; }
.pick { border-radius: 2rem; box-shadow: inset 0 0 0 2px #e0cd9f; }

@media (width < 72rem) {
  .tools span { display: none; }
}

@media (width < 62rem) {
  .top { gap: 0; padding-block: 0.25rem 0.5rem; }
  h1 { margin-right: min(1.5rem, 2vw); font-size: 1.1rem; }
  .tools button { padding-inline: 0.6rem; }
}

@media (width < 46rem) {
  .top { flex-wrap: wrap; }
  h1 { margin-right: 0; }
  .modes { flex-wrap: wrap; order: 1; justify-content: space-between; gap: 0.25rem 0; width: 100%; }
  .modes .ghost { padding-inline: 0.25rem; }
  .modes .pick { padding-inline: 0.75rem; }
}

@media (width < 20rem) {
  .modes :global([role="tablist"]) { flex: 1 1 100%; flex-wrap: wrap; border-radius: 1.1rem; }
  .modes :global([role="tab"]) { flex: auto; padding-inline: 0.5rem; }
  .deals { flex: 1 1 100%; flex-wrap: wrap; justify-content: space-around; }
}

/*
  Under 52rem, free play's two buttons are a squeeze wherever the bar is one row. That's from 46rem,
  where it stops wrapping, and on a sideways phone, whose height here has to match sideways.css.
*/
@media (46rem <= width < 52rem), (orientation: landscape) and (width < 52rem) and (height < 30rem) {
  .modes :global(button) { font-size: clamp(0.75rem, 2.1vw, 0.9rem); }
  .modes :global([role="tab"]) { padding-inline: 1.4vw; }
  .deals :global(svg) { display: none; }
  .modes .ghost { padding-inline: 0.2rem; }
  .modes .pick { padding-inline: 0.45rem; }
  .tools button { padding-inline: 1.3vw; }
}
