@import "stet/look";
@import "./sideways.css";

@palette { color: #2f6fd0; gray: warm }

:root {
  --font-sans: ui-rounded, "Nunito", "Trebuchet MS", system-ui, sans-serif;
  --font-heading: var(--font-sans);
  --font-rhyme: Georgia, "Liberation Serif", serif;
  --radius: 12px;
  /* How much larger the browser's text is than usual. Words that are sized by the screen add it. */
  --larger: max(0px, 1rem - 16px);
  --lift: 0 4px 16px #5b401c26;

  /* Each of the three children has a color, which their cards and their rope share. */
  --dot: #d43f4f;
  --moe: #2a6fd6;
  --you: #ffc933;

  --ink: #2b2a44;
  --soft-ink: #66627a;
  --paper: #fffdf6;
  --tarmac: #353a52;
  --chalk: #f1f0f7;
  --chalk-green: #8fe8b0;
  --chalk-orange: #ffb27d;
}

:root, body, .page { background: #fbf0d9; color: var(--ink); }

/* The playground's height follows its width, so a short window gets a narrower page. */
.page { max-width: clamp(68rem, 180dvh - 10rem, 88rem); margin: 0 auto; padding: 0 1rem 1rem; }
main p, main h2, h1 { margin-block: 0; }

main { display: grid; grid-template: "yard scores" auto "yard rhyme" 1fr / minmax(0, 1fr) 22rem; gap: 1rem; }

.yard { grid-area: yard; container-type: inline-size; overflow: hidden; border-radius: 20px; background: var(--tarmac); box-shadow: var(--lift); }

.ground {
  --ring: white;
  display: grid;
  grid-template-rows: auto minmax(13.5rem, auto);
  gap: 0.5rem;
  padding: 0.25rem 2cqw 1.1rem;
  color: var(--chalk);
}

.ground :focus-visible { outline-color: white; }

dialog { background: var(--paper); }
dialog h2 { color: var(--ink); font-size: 1.4rem; outline: none; }

[role="tablist"] { gap: 2px; margin: 0; padding: 3px; border: 0; border-radius: 2rem; background: #efe0bd; box-shadow: none; }
[role="tab"] { height: 2rem; min-height: 0; padding: 0 0.9rem; border: 0; border-radius: 2rem; box-shadow: none; color: var(--ink); }
[role="tab"][aria-selected="true"] { background: var(--tarmac); color: white; }

/* The game's own buttons, which look thick enough to press. */
.chunky {
  height: auto;
  min-height: 2.7rem;
  padding: 0.4rem 1.2rem;
  border: 0;
  border-radius: 14px;
  background: var(--fill, #5d6485);
  box-shadow: 0 4px 0 color-mix(in srgb, var(--fill, #5d6485) 60%, black);
  color: white;
  font-size: 1rem;
  font-weight: 700;
  touch-action: manipulation;
  transition: translate 0.1s, background 0.2s;
}

.chunky.gold { --fill: var(--you); color: var(--ink); }
.chunky:enabled:hover { filter: brightness(1.08); }
.chunky:enabled:active { translate: 0 3px; box-shadow: none; }

.chunky:disabled {
  opacity: 1;
  background: color-mix(in srgb, var(--fill, #5d6485) 22%, var(--tarmac));
  box-shadow: none;
  color: #c5c8d8;
}

/* The page goes to one column. scorecard.css, top_bar.css and sideways.css change at this width too. */
@media (width < 62rem) {
  main { grid-template: "scores" "yard" "rhyme" / minmax(0, 1fr); gap: 0.5rem; }
}

@media (width < 40rem) {
  .page { padding-inline: 0.5rem; }
}

/* Larger text leaves a phone under 20rem wide. Every query for 20rem is part of this layout. */
@media (width < 20rem) {
  dialog { max-width: none; padding: 0.6rem; }
  .chunky { max-width: 100%; white-space: normal; }
  #notices > p { flex-wrap: wrap; row-gap: 0; }
}

@media (prefers-reduced-motion: reduce) {
  *, ::before, ::after { animation: none !important; transition: none !important; }
}
