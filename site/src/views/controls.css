.controls {
  display: grid;
  grid-template: "advice advice advice" auto "left hand right" auto "actions actions actions" auto / 1fr auto 1fr;
  align-items: center;
  gap: 0.8rem 2cqw;
}

.advice { grid-area: advice; font-size: 1.1rem; font-weight: 600; text-align: center; text-wrap: balance; }

.hand { --unit: 9cqw; grid-area: hand; display: flex; justify-content: center; gap: 1cqw; padding-top: 0.5rem; outline: none; }

.playing-card {
  position: relative;
  display: grid;
  place-items: center;
  width: var(--unit);
  height: calc(var(--unit) * 1.3);
  padding: 0;
  border: calc(var(--unit) * 0.06) solid transparent;
  border-radius: calc(var(--unit) * 0.14);
  background: #a9aebd;
  box-shadow: 0 3px 6px #0005;
  color: #454a5e;
  font-size: calc(var(--unit) * 0.52);
  line-height: 1;
  scale: 0.9;
  cursor: pointer;
  animation: draw 0.4s ease-out;
  transition: translate 0.15s, scale 0.3s, background 0.3s;
}

.playing-card.fits { border-color: var(--you); background: var(--paper); color: var(--ink); scale: 1; }
.playing-card:enabled:hover { translate: 0 -4px; }
.playing-card:enabled[aria-pressed="true"] { translate: 0 -12px; border-color: white; background: #f3a9a0; }
.playing-card.fits[aria-pressed="true"] { background: var(--you); }

@keyframes draw {
  from { opacity: 0; transform: translateY(40%) rotate(8deg); }
}

.order {
  position: absolute;
  top: -0.95rem;
  min-width: 1.6rem;
  padding: 0.2rem 0.4rem;
  border: 2px solid white;
  border-radius: 1rem;
  background: var(--ink);
  color: white;
  font-size: 0.85rem;
  font-weight: 700;
  text-align: center;
  white-space: nowrap;
}

.order.left { background: var(--dot); }
.order.right { background: var(--moe); }

.give { flex-direction: column; gap: 0.1rem; padding: 0.7rem 0.4rem; }
.give.left { --fill: var(--dot); grid-area: left; }
.give.right { --fill: var(--moe); grid-area: right; }
.give small { color: inherit; font-size: 0.75rem; font-weight: 400; }
.label { display: flex; align-items: center; gap: 0.35rem; }
.right .label { flex-direction: row-reverse; }

.actions { grid-area: actions; display: flex; justify-content: center; gap: 0.75rem; }
.exit { min-width: 12rem; }

@container (width < 40rem) {
  .controls { grid-template: "advice advice" auto "hand hand" auto "left right" auto "actions actions" auto / 1fr 1fr; }
  .advice { display: grid; place-items: center; min-height: 2.6em; font-size: 0.95rem; line-height: 1.3; }
  .hand { --unit: min(16.5cqw, 4.5rem); gap: 2cqw; padding-top: 0; }
  .exit { min-width: 0; }
  .actions { gap: 2cqw; }
  .actions button { padding-inline: 0.9rem; font-size: 0.92rem; }
  .give { padding-block: 0.45rem; }
}
