.child { stroke-linecap: round; stroke-linejoin: round; }
.left { --skin: #9a6240; --hair: #2e1d1a; --clothes: var(--dot); --limb: 11px; }
.right { --skin: #f7cba4; --hair: #d9772b; --clothes: var(--moe); --limb: 11px; }
.jumper { --skin: #dfa271; --hair: #3a2a3f; --clothes: var(--you); --limb: 9px; }

.skin { fill: var(--skin); }
.hair { fill: var(--hair); }
.clothes { fill: var(--clothes); }
.shorts { fill: #3f4470; }
.shadow { fill: #0003; }
.handle { fill: #7a4a22; }
.badge-star { fill: var(--paper); }
.cheek { fill: #f0566a55; }
.mouth { fill: #5b1f2c; }

.limb, .socks, .shoes, .feature, .dots, .stripes, .ribbon, .peak { fill: none; }
.limb { stroke: var(--skin); stroke-width: var(--limb); }
.socks { stroke: var(--paper); stroke-width: 12; }
.shoes { stroke: var(--clothes); stroke-width: calc(var(--limb) + 2px); }
.feature { stroke: #2b1a22; stroke-width: 2.6; }
.dots { stroke: var(--paper); stroke-width: 7; }
.stripes { stroke: #fff9; stroke-width: 6; stroke-linecap: butt; }
.ribbon { stroke: var(--clothes); stroke-width: 6; }
.peak { stroke: #1c4d99; stroke-width: 7; }

.sitting { translate: 0 26px; }
.dizzy { fill: none; stroke: #f59e0b; stroke-width: 4; stroke-dasharray: 14 12; animation: reel 0.5s linear 10; }

@keyframes reel {
  to { stroke-dashoffset: 26; }
}

.eyes { fill: #2b1a22; animation: blink 5s infinite; }
.right .eyes { animation-delay: 1.7s; }
.jumper .eyes { animation-delay: 3.1s; }
.body { animation: bob 0.7s ease-in-out infinite alternate; }

@keyframes blink {
  0%, 96%, 100% { scale: 1; }
  98% { scale: 1 0.1; }
}

@keyframes bob {
  to { translate: 0 2.5px; }
}
