<svg xmlns="http://www.w3.org/2000/svg" viewBox="0 0 32 32" stroke="#2c1c22" stroke-width="2" stroke-linecap="round">
  <circle cx="16" cy="16" r="14" fill="#edbb80"/>
  <path d="M3 21 Q16 26 29 21 A14 14 0 0 1 3 21 Z" fill="#d9692e"/>
  <path d="M11 10 Q16 5 21 10 M11 16 v2 M21 16 v2" fill="none"/>
</svg>
