.result { display: grid; place-content: center; justify-items: center; gap: 0.7rem; text-align: center; animation: appear 0.5s ease-out; }
p { text-wrap: balance; }
h2 { color: var(--you); font-size: 2rem; font-weight: 800; line-height: 1.1; }
h2.tripped { color: var(--chalk-orange); }
.rank { font-weight: 700; }
.buttons { display: flex; flex-wrap: wrap; justify-content: center; gap: 0.75rem; }

@keyframes appear {
  from { opacity: 0; scale: 0.92; }
}
