.scene { display: block; width: 100%; height: auto; overflow: visible; user-select: none; }
.scene text { font-weight: 700; text-anchor: middle; }
.left { --color: var(--dot); }
.right { --color: var(--moe); }
.you { --color: var(--you); }

.ropes path { transition: d 0.5s; }
.gap { fill: #fff2a8d9; }
.rope { fill: none; stroke: var(--color); stroke-width: 7; stroke-linecap: round; }
.beads { fill: none; stroke: #fff9; stroke-width: 7; stroke-dasharray: 3 13; }
.ropes .tried { fill: none; stroke: var(--ink); stroke-width: 3; stroke-dasharray: 1 8; stroke-linecap: round; transition-duration: 0.2s; }

.beat-0 { animation: swing-even 0.6s ease-in-out; }
.beat-1 { animation: swing-odd 0.6s ease-in-out; }
.still { animation: none; }

@keyframes swing-even { 50% { scale: 1 -1; } }
@keyframes swing-odd { 50% { scale: 1 -1; } }

.tag { transition: translate 0.5s; }
.tag circle { fill: var(--color); stroke: white; stroke-width: 3; }
.tag text { fill: white; font-size: 19px; }
.tag.you { transition-duration: 0.2s; }
.tag.you text { fill: var(--ink); }

.shadow { fill: #0004; }
.player { animation: leap 0.6s, bounce 0.35s 0.6s ease-out infinite alternate; }
.player.cheering { transform: translateY(8px) scale(1.25); animation: cheer 0.32s ease-out 8 alternate; }
.player.tripped { transform-origin: 0 -50px; animation: tumble 0.8s; }

@keyframes leap {
  0% { animation-timing-function: ease-out; }
  50% { translate: 0 calc(-1 * var(--leap)); animation-timing-function: ease-in; }
}

@keyframes bounce { to { translate: 0 -6px; } }
@keyframes cheer { to { translate: 0 -36px; } }

@keyframes tumble {
  0% { rotate: -360deg; animation-timing-function: ease-out; }
  45% { translate: 0 -110px; animation-timing-function: ease-in; }
}

.chant { fill: white; animation: call 0.25s ease-out; }
.chant text { fill: var(--ink); font: italic 700 22px var(--font-rhyme); }

@keyframes call { from { opacity: 0; translate: 0 12px; } }
