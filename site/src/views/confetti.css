.piece { transform-box: fill-box; transform-origin: center; animation-name: fall; animation-timing-function: ease-in; }
.color-0 { fill: var(--dot); }
.color-1 { fill: var(--moe); }
.color-2 { fill: var(--you); }
.color-3 { fill: #3dbb78; }

@keyframes fall {
  85% { opacity: 1; }
  to { translate: 30px 320px; rotate: 1 1 1 760deg; opacity: 0; }
}
