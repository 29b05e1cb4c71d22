.playing-card {
  position: relative;
  display: grid;
  place-items: center;
  width: var(--unit);
  height: calc(var(--unit) * 1.3);
  padding: 0;
  border: calc(var(--unit) * 0.06) solid transparent;
  border-radius: calc(var(--unit) * 0.14);
  background: #a9aebd;
  box-shadow: 0 3px 6px #0005;
  color: #454a5e;
  font-size: calc(var(--unit) * 0.52);
  line-height: 1;
  scale: 0.9;
  transform: translateX(var(--drag));
  cursor: pointer;
  touch-action: pan-y pinch-zoom;
  user-select: none;
  animation: draw 0.4s ease-out;
  transition: translate 0.15s, transform 0.2s, scale 0.3s, background 0.3s;
}

.playing-card.fits { border-color: var(--you); background: var(--paper); color: var(--ink); scale: 1; }
.playing-card:enabled:hover { translate: 0 -4px; }
.playing-card:enabled[aria-pressed="true"] { translate: 0 -12px; border-color: white; background: #f3a9a0; }
.playing-card.fits[aria-pressed="true"] { background: var(--you); }
.playing-card.dragged { z-index: 6; transition-property: translate, background; }
.playing-card.fits.to-left { background: var(--dot); color: white; }
.playing-card.fits.to-right { background: var(--moe); color: white; }

@keyframes draw {
  from { opacity: 0; transform: translateY(40%) rotate(8deg); }
}

.order {
  position: absolute;
  top: -0.95rem;
  min-width: 1.6rem;
  padding: 0.2rem 0.4rem;
  border: 2px solid white;
  border-radius: 1rem;
  background: var(--ink);
  color: white;
  font-size: 0.85rem;
  font-weight: 700;
  text-align: center;
  white-space: nowrap;
}

.order.left { background: var(--dot); }
.order.right { background: var(--moe); }

/* A card doesn't grow with the text, so its badge mustn't either. */
@media (width < 20rem) {
  .order { top: -1.1em; min-width: 1.9em; padding: 0.2em 0.4em; font-size: calc(var(--unit) * 0.28); }
}
