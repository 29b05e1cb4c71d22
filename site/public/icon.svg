<svg xmlns="http://www.w3.org/2000/svg" viewBox="0 -5 40 40" fill="none" stroke-width="4" stroke-linecap="round">
  <path d="M 3 15 Q 20 -9 37 15" stroke="#2a6fd6"/>
  <path d="M 3 15 Q 20 39 37 15" stroke="#d43f4f"/>
  <circle cx="20" cy="15" r="6" fill="#ffc933"/>
</svg>
