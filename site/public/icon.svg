<svg xmlns="http://www.w3.org/2000/svg" viewBox="0 0 64 64" fill="none">
  <circle cx="32" cy="32" r="28" fill="#fffdf6"/>
  <path d="M21 46 32 17l11 29M25 37h14" stroke="#22281f" stroke-width="5"/>
  <path d="M12 12l40 40M4 32a28 28 0 1 0 56 0 28 28 0 1 0-56 0" stroke="#d0261c" stroke-width="7"/>
</svg>
