.queues {
  /* The width of a front card. Everything else in the row is measured by it. */
  --unit: 8.6cqw;
  display: grid;
  grid-template-columns: 1fr auto 1fr;
  align-items: center;
  gap: 0.25rem 1cqw;
}

.queue {
  position: relative;
  height: calc(var(--unit) * 1.3);
  margin: 0;
  padding: 0;
  list-style: none;
}

.queue.left { --color: var(--dot); --away: -1; }
.queue.right { --color: var(--moe); --away: 1; }
.left .queued { right: 0; }
.right .queued { left: 0; }

.queued {
  position: absolute;
  display: grid;
  place-items: center;
  width: var(--unit);
  height: 100%;
  margin: 0;
  border: calc(var(--unit) * 0.06) solid var(--color);
  border-radius: calc(var(--unit) * 0.14);
  background-color: var(--paper);
  box-shadow: 0 3px 6px #0005;
  color: var(--color);
  font-size: calc(var(--unit) * 0.54);
  line-height: 1;
  translate: calc(var(--away) * var(--unit) * var(--distance));
  scale: 0.78;
  transition: translate 0.4s, scale 0.4s, background-color 0.4s, color 0.4s;
}

.place-0 { --distance: 0; z-index: 5; scale: 1; border-color: var(--paper); background-color: var(--color); color: white; }
.place-1 { --distance: 1.02; z-index: 4; }
.place-2 { --distance: 1.9; z-index: 3; }
.place-3 { --distance: 2.74; z-index: 2; }
.place-4 { --distance: 3.36; z-index: 1; }

.face-down {
  scale: 0.68;
  border-color: var(--paper);
  background-color: var(--color);
  background-image: repeating-linear-gradient(45deg, #fff4 0 0.09em, transparent 0 0.26em);
}

.face-down.leftover { background-color: var(--you); }
.place-4.leftover { animation: arrive 0.55s ease-out; }

@keyframes arrive {
  from { translate: 0 170%; scale: 1; rotate: calc(var(--away) * -25deg); }
}

.mark { position: absolute; top: 4%; right: 5%; display: flex; font-size: 0.42em; color: var(--ink); }
.mark :global(svg) { width: 1em; height: 1em; fill: var(--you); }
.face-down .mark { position: static; font-size: 0.9em; }
.face-down .mark :global(svg) { fill: var(--paper); }

.caption { display: flex; grid-row: 2; color: #c5c8d8; font-size: 0.75rem; white-space: nowrap; }
.caption.left { grid-column: 1; flex-direction: row-reverse; }
.caption.right { grid-column: 3; }
.caption span { display: flex; justify-content: center; width: calc(var(--unit) * 1.9); }
.caption span:first-child { width: var(--unit); color: var(--chalk); }

.counter { grid-area: 1 / 2 / 3 / 3; --tone: var(--chalk-green); width: 20cqw; color: var(--tone); text-align: center; transition: opacity 0.3s; }
.counter.short { --tone: var(--chalk-orange); }
.counter.idle { visibility: hidden; }
.count { font-weight: 700; line-height: 1.15; }
.count b { display: block; font-size: 2.5rem; line-height: 1; }
.outlook { color: var(--chalk); font-size: clamp(0.68rem, 1.6cqw, 0.82rem); }

.pips { display: flex; justify-content: center; gap: 4px; margin: 5px 0 3px; }
.pips i { width: 11px; height: 11px; border-radius: 50%; background: #fff2; transition: background 0.3s; }
.pips .needed { border: 2px solid var(--tone); background: none; }
.pips .safe { background: var(--tone); }

@container (width < 42rem) {
  .caption { display: none; }
}

@container (width < 36rem) {
  .queues { --unit: 11.4cqw; gap: 0; }
  .place-1 { --distance: 0.95; }
  .place-2 { --distance: 1.77; }
  .place-3 { --distance: 2.1; }
  .place-4 { --distance: 2.36; }
  .queued { font-size: calc(var(--unit) * 0.58); }
  .face-down .mark { display: none; }
  .counter { width: 21cqw; font-size: 0.68rem; }
  .count b { font-size: 1.7rem; }
  .pips i { width: 9px; height: 9px; }
  .outlook { min-height: 2.3em; font-size: 0.7rem; line-height: 1.15; }
}

/* Larger words don't fit between the queues, so the counter goes under them. */
@media (width < 20rem) {
  .queues { grid-template-columns: 1fr 21cqw 1fr; }
  .queue.right { grid-column: 3; }
  .counter { grid-area: 2 / 1 / 3 / -1; width: auto; margin-top: 0.25rem; }
  .count b { display: inline; }
  .outlook { min-height: 0; }
}
