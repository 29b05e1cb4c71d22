.controls {
  display: grid;
  grid-template: "advice advice advice" auto "left hand right" auto "actions actions actions" auto / 1fr auto 1fr;
  align-items: center;
  gap: 0.8rem 2cqw;
}

.advice { grid-area: advice; font-size: clamp(0.9rem, 2.1cqw, 1.1rem); font-weight: 600; text-align: center; text-wrap: balance; }

.hand { --unit: 9cqw; grid-area: hand; display: flex; justify-content: center; gap: 1cqw; padding-top: 0.5rem; outline: none; }

.give { flex-direction: column; gap: 0.1rem; padding: 0.7rem 0.2rem; font-size: clamp(0.85rem, 2.1cqw, 1rem); }
.give.left { --fill: var(--dot); grid-area: left; }
.give.right { --fill: var(--moe); grid-area: right; }
.give small { color: inherit; font-size: 0.78em; font-weight: 400; }
.label { display: flex; align-items: center; gap: 0.35rem; }
.right .label { flex-direction: row-reverse; }

.actions { grid-area: actions; display: flex; justify-content: center; gap: 0.75rem; }
.exit { min-width: 12rem; }

@container (width < 36rem) {
  .controls { grid-template: "advice advice" auto "hand hand" auto "left right" auto "actions actions" auto / 1fr 1fr; }
  .advice { display: grid; place-items: center; min-height: 2.6em; font-size: 0.95rem; line-height: 1.3; }
  .hand { --unit: min(16.5cqw, 4.5rem); gap: 2cqw; padding-top: 0; }
  .exit { min-width: 0; }
  .actions { flex-wrap: wrap; gap: 0.6rem 2cqw; }
  .actions button { padding-inline: 0.9rem; font-size: 0.92rem; }
  .give { padding-block: 0.45rem; font-size: 0.95rem; }
}

@media (width < 20rem) {
  .controls { grid-template-columns: repeat(2, minmax(0, 1fr)); }
  .give { align-self: stretch; line-height: 1.2; }
  .label { gap: 0.15rem; }
  .ropes { white-space: nowrap; }
}
