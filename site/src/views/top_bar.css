.top { display: flex; flex-wrap: wrap; align-items: center; gap: 0 1.5rem; padding: 0.6rem 0.25rem; }

h1 { display: flex; align-items: center; gap: 0.35em; color: var(--ink); font-size: 1.55rem; font-weight: 800; }
h1 img { width: 1.6em; height: 1.6em; }

.modes { display: flex; align-items: center; gap: 0.75rem; }
.tools { display: flex; margin-left: auto; }
.ghost { background: none; color: var(--ink); }
.ghost:hover { background: #efe0bd; }

@media (width < 72rem) {
  .tools span { display: none; }
}

@media (width < 62rem) {
  .top { gap: 0; padding-block: 0.25rem 0.5rem; }
  h1 { margin-right: min(1.5rem, 2vw); font-size: 1.1rem; }
  .tools button { padding-inline: 0.6rem; }
}

@media (width < 46rem) {
  h1 { margin-right: 0; }
  .modes { flex-wrap: wrap; order: 1; justify-content: space-between; gap: 0; width: 100%; }
  .modes .ghost { padding-inline: 0.25rem; }
}

@media (orientation: landscape) and (width < 62rem) and (height < 30rem) {
  .top { flex-wrap: nowrap; gap: 0.5rem; height: 2.6rem; padding: 0; }
  h1 { margin-right: 0; font-size: clamp(0.75rem, 2.2vw, 1.1rem); line-height: 1; }
  .modes { flex: none; flex-wrap: nowrap; order: 0; gap: 0.25rem; width: auto; }
}
