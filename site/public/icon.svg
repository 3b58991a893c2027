<svg xmlns="http://www.w3.org/2000/svg" viewBox="0 0 32 32">
  <rect width="32" height="32" rx="7" fill="#151c3a"/>
  <path d="M6 10l3 11 3-9 4 16 4-16 3 8 3-10q-10 4-20 0" fill="#8fdcf7"/>
  <path d="M0 7q16 10 32 0" fill="none" stroke="#ffd68a" stroke-width="2.5"/>
</svg>
