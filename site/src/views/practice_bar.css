.practice-bar {
  position: sticky;
  top: 0.25rem;
  z-index: 10;
  display: flex;
  align-items: center;
  justify-content: space-between;
  gap: 0.25rem 0.5rem;
  margin-bottom: 0.5rem;
  padding: 0.2rem 0.4rem 0.2rem 0.8rem;
  border: 2px dashed var(--ink);
  border-radius: 16px;
  background: var(--chalk-green);
  font-weight: 700;
  line-height: 1.1;
}

p { margin: 0; font-size: min(1rem, 4vw + var(--larger)); }
.chunky { --fill: var(--tarmac); flex: none; min-height: 2rem; padding: 0 0.7rem; box-shadow: none; font-size: 0.85rem; }

@media (width < 20rem) {
  .practice-bar { flex-wrap: wrap; justify-content: center; padding-inline: 0.4rem; text-align: center; }
}
