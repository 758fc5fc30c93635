<svg xmlns="http://www.w3.org/2000/svg" viewBox="-60 0 120 150" stroke-linecap="round" stroke-linejoin="round">
  <path d="M-42 150Q-44 98 0 94 44 98 42 150Z" fill="#747c9c"/>
  <path d="M20 52C44 28 62 44 59 72 57 102 36 108 24 92Z" fill="#828aab"/><path d="M28 58C44 42 54 52 52 72 51 92 38 96 30 86Z" fill="#ecb9c6"/>
  <g transform="scale(-1 1)"><path d="M20 52C44 28 62 44 59 72 57 102 36 108 24 92Z" fill="#828aab"/><path d="M28 58C44 42 54 52 52 72 51 92 38 96 30 86Z" fill="#ecb9c6"/></g>
  <ellipse cx="0" cy="74" rx="32" ry="35" fill="#a0a8c6"/>
  <path d="M13 96Q16 114 29 118 24 106 23 92Z" fill="#fff6e0"/>
  <g transform="scale(-1 1)"><path d="M13 96Q16 114 29 118 24 106 23 92Z" fill="#fff6e0"/></g>
  <path d="M0 88V118Q0 138 18 132" fill="none" stroke="#a0a8c6" stroke-width="18"/>
  <path d="M-5 98H5M-5 106H5M-5 114H5" fill="none" stroke="#747c9c" stroke-width="1.6"/>
  <ellipse cx="16" cy="72" rx="3.8" ry="4.4" fill="#2b2118"/>
  <g transform="scale(-1 1)"><ellipse cx="16" cy="72" rx="3.8" ry="4.4" fill="#2b2118"/></g><ellipse cx="17.2" cy="70.4" rx="1.3" ry="1.3" fill="#fff"/><ellipse cx="-14.8" cy="70.4" rx="1.3" ry="1.3" fill="#fff"/>
</svg>
