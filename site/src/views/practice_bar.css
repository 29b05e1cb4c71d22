.practice-bar {
  position: sticky;
  top: 0.25rem;
  z-index: 10;
  display: flex;
  align-items: center;
  justify-content: space-between;
  gap: 0.25rem 0.5rem;
  margin-bottom: 0.5rem;
  padding: 0.2rem 0.4rem 0.2rem 0.8rem;
  border: 2px dashed var(--ink);
  border-radius: 16px;
  background: var(--chalk-green);
  font-weight: 700;
  line-height: 1.1;
}

p { margin: 0; font-size: min(1rem, 4vw + var(--larger)); }
.chunky { --fill: var(--tarmac); flex: none; min-height: 2rem; padding: 0 0.7rem; box-shadow: none; font-size: 0.85rem; }

@media (width < 20rem) {
  .practice-bar { flex-wrap: wrap; justify-content: center; padding-inline: 0.4rem; text-align: center; }
}

/* A phone held sideways has no height to spare above the cards, so this goes under the picture. */
@media (orientation: landscape) and (width < 62rem) and (height < 30rem) {
  .practice-bar {
    position: fixed;
    inset: auto auto 0 0.5rem;
    flex-wrap: wrap;
    justify-content: space-around;
    width: calc(100% - 1.5rem - clamp(22rem, 58% - 0.58rem, 28rem));
    margin: 0;
    padding: 0.2rem 0.2rem 0.4rem;
    border-bottom: 0;
    border-radius: 16px 16px 0 0;
  }

  p { font-size: 0.8rem; }
}
