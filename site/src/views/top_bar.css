.top { display: flex; flex-wrap: wrap; align-items: center; gap: 0 1.5rem; padding: 0.6rem 0.25rem; }

h1 { display: flex; align-items: center; gap: 0.35em; color: var(--ink); font-size: 1.55rem; font-weight: 800; }
h1 svg { width: 1.7em; fill: none; stroke-width: 4; stroke-linecap: round; }

.modes { display: flex; align-items: center; gap: 0.75rem; }
.tools { display: flex; margin-left: auto; }
.ghost { background: none; color: var(--ink); }
.ghost:hover { background: #efe0bd; }

@media (width < 62rem) {
  .top { gap: 0 0.25rem; padding-block: 0.25rem 0.5rem; }
  h1 { font-size: 1.1rem; }
  .tools button { padding-inline: 0.6rem; }
  .modes { order: 1; justify-content: space-between; width: 100%; }
}
