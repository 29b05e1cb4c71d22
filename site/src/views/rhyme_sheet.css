.sheet {
  grid-area: rhyme;
  display: flex;
  flex-direction: column;
  gap: 0.75rem;
  padding: 1.25rem 1.25rem 1rem;
  border-radius: 20px;
  background: var(--paper);
  box-shadow: var(--lift);
}

h2 { font: italic 700 1.7rem/1.2 var(--font-rhyme); text-align: center; }
ol { flex: 1; display: grid; align-content: space-evenly; gap: 0.75rem; margin: 0; padding: 0; list-style: none; }
li { display: grid; gap: 0.3rem; margin: 0; }

.words { min-height: 2.1rem; border-bottom: 2px solid #d5e4f3; font: italic 1.15rem/2rem var(--font-rhyme); }
.said { animation: ink 0.9s; }
.oops { color: var(--dot); font-weight: 700; }

.blank { display: inline-block; width: 15%; height: 0.7rem; margin-right: 2%; border-radius: 1rem; background: #ece5d3; }
.blank.next { background: var(--you); animation: pulse 0.7s ease-in-out infinite alternate; }

.prize { width: fit-content; margin-left: auto; padding: 0.05rem 0.6rem; border-radius: 1rem; color: var(--soft-ink); font-size: 0.78rem; }
.done .prize { background: #d9f6e3; color: #17613a; }
.lost .done .prize { background: none; color: var(--soft-ink); text-decoration: line-through; }

.footnote { color: var(--soft-ink); font-size: 0.8rem; line-height: 1.45; }

@keyframes ink {
  from { background: var(--you); color: transparent; }
}

@keyframes pulse {
  to { opacity: 0.5; }
}
