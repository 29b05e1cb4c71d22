.help { width: min(38rem, 100vw - 1.5rem); }
ol { display: grid; gap: 0.6rem; margin: 0; padding-left: 1.4rem; }
li { margin: 0; }

.example { display: flex; justify-content: center; gap: 0.3rem; margin-block: 0.75rem; }
.example b { display: grid; place-items: center; width: 2.4rem; height: 3.1rem; border-radius: 7px; background: #e6e2d8; color: var(--soft-ink); font-size: 1.1rem; }
.example .left { background: var(--dot); color: white; }
.example .right { background: var(--moe); color: white; }
.example .fits { background: var(--you); color: var(--ink); }

.chunky { display: flex; margin: 1rem auto 0; }

@media (width < 20rem) {
  .example { gap: 1vw; }
  .example b { height: 14vw; font-size: 5.5vw; }
}
