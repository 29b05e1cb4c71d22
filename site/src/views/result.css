.result { display: grid; place-content: center; justify-items: center; gap: 0.7rem; text-align: center; animation: appear 0.5s ease-out; }
p { text-wrap: balance; }
h2 { color: var(--you); font-size: 2rem; font-weight: 800; line-height: 1.1; }
h2.tripped { color: var(--chalk-orange); }
.rank { font-weight: 700; }
.buttons { display: flex; flex-wrap: wrap; justify-content: center; gap: 0.75rem; }

@keyframes appear {
  from { opacity: 0; scale: 0.92; }
}

@media (orientation: landscape) and (width < 62rem) and (height < 30rem) {
  .result { gap: 0.45rem; font-size: 0.88rem; line-height: 1.25; }
  h2 { font-size: 1.5rem; }

  /* The final screen's three buttons have to share a row. */
  .buttons { gap: 0.4rem; }
  .buttons .chunky { padding-inline: 2.5cqw; font-size: min(1rem, 3.8cqw); }
}
