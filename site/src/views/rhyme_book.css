.book { width: min(60rem, 100vw - 1.5rem); max-width: none; }
header { display: flex; align-items: center; justify-content: space-between; margin: 0; }
h2, .tally { margin: 0; }
.tally { color: var(--soft-ink); }

.pages { display: grid; grid-template-columns: repeat(auto-fill, minmax(min(17rem, 100%), 1fr)); gap: 0.6rem; margin-top: 1rem; }
article { padding: 0.7rem 1rem; border-radius: 12px; background: #f7f0df; }
.finished { background: #ffe9a3; }
.finished h3::after { content: " ★" / ", finished"; color: #a86a00; }
h3 { margin: 0 0 0.2rem; font: italic 700 1.1rem var(--font-rhyme); }
.line { margin: 0; font: italic 0.95rem/1.4rem var(--font-rhyme); }
.missing { height: 1.4rem; width: 80%; border-bottom: 2px dotted #d8ccae; }

@media (width < 20rem) {
  header { flex-wrap: nowrap; }
  header button { margin: 0; }
}
