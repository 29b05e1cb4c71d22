.number-box { width: min(22rem, 100vw - 1.5rem); }
form { display: grid; gap: 0.5rem; }
p { min-height: 1lh; margin: 0; color: #b02a3a; font-size: min(0.9rem, 4vw + var(--larger)); }
footer { justify-content: end; margin: 0; }
