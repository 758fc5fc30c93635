<svg xmlns="http://www.w3.org/2000/svg" viewBox="-60 0 120 150" stroke-linecap="round" stroke-linejoin="round">
  <path d="M-48 150Q-50 96 0 92 50 96 48 150Z" fill="#66707f"/>
  <path d="M18 56Q16 30 38 26 46 48 30 62Z" fill="#7f8a99"/><path d="M25 52Q24 38 35 34 38 46 29 55Z" fill="#e6b5b5"/>
  <g transform="scale(-1 1)"><path d="M18 56Q16 30 38 26 46 48 30 62Z" fill="#7f8a99"/><path d="M25 52Q24 38 35 34 38 46 29 55Z" fill="#e6b5b5"/></g>
  <path d="M0 46C28 46 36 62 35 84L33 112H-33L-35 84C-36 62-28 46 0 46Z" fill="#8f9aa9"/>
  <ellipse cx="0" cy="112" rx="37" ry="24" fill="#a9b3c0"/>
  <path d="M-7 76Q-3 62 1 56 5 66 7 76Z" fill="#e6dbc2"/>
  <path d="M-13 104Q-8 84 3 68 6 88 13 104 0 112-13 104Z" fill="#fff6e0"/>
  <ellipse cx="22" cy="80" rx="3.8" ry="4.4" fill="#2b2118"/>
  <g transform="scale(-1 1)"><ellipse cx="22" cy="80" rx="3.8" ry="4.4" fill="#2b2118"/></g><ellipse cx="23.2" cy="78.4" rx="1.3" ry="1.3" fill="#fff"/><ellipse cx="-20.8" cy="78.4" rx="1.3" ry="1.3" fill="#fff"/>
  <ellipse cx="21" cy="110" rx="3" ry="4" fill="#515a68" transform="rotate(-20 21 110)"/><path d="M16 70Q22 66 28 70" fill="none" stroke="#66707f" stroke-width="2"/>
  <g transform="scale(-1 1)"><ellipse cx="21" cy="110" rx="3" ry="4" fill="#515a68" transform="rotate(-20 21 110)"/><path d="M16 70Q22 66 28 70" fill="none" stroke="#66707f" stroke-width="2"/></g>
  <path d="M-15 122Q0 131 15 122" fill="none" stroke="#515a68" stroke-width="2"/>
</svg>
