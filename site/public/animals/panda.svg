<svg xmlns="http://www.w3.org/2000/svg" viewBox="-60 0 120 150" stroke-linecap="round" stroke-linejoin="round">
  <path d="M-46 150Q-48 100 0 98 48 100 46 150Z" fill="#2a2a31"/>
  <ellipse cx="0" cy="154" rx="26" ry="22" fill="#fffdf6"/>
  <ellipse cx="30" cy="50" rx="14" ry="14" fill="#2a2a31"/>
  <g transform="scale(-1 1)"><ellipse cx="30" cy="50" rx="14" ry="14" fill="#2a2a31"/></g>
  <ellipse cx="0" cy="83" rx="43" ry="37" fill="#fffdf6"/>
  <ellipse cx="18" cy="80" rx="10" ry="14" fill="#2a2a31" transform="rotate(-28 18 80)"/>
  <g transform="scale(-1 1)"><ellipse cx="18" cy="80" rx="10" ry="14" fill="#2a2a31" transform="rotate(-28 18 80)"/></g>
  <ellipse cx="17" cy="79" rx="6" ry="6.5" fill="#fff"/>
  <g transform="scale(-1 1)"><ellipse cx="17" cy="79" rx="6" ry="6.5" fill="#fff"/></g><ellipse cx="17" cy="79" rx="3.8" ry="4.4" fill="#2b2118"/>
  <g transform="scale(-1 1)"><ellipse cx="17" cy="79" rx="3.8" ry="4.4" fill="#2b2118"/></g><ellipse cx="18.2" cy="77.4" rx="1.3" ry="1.3" fill="#fff"/><ellipse cx="-15.8" cy="77.4" rx="1.3" ry="1.3" fill="#fff"/>
  <path d="M-7 94Q0 91 7 94 5 101 0 102-5 101-7 94Z" fill="#2b2118"/>
  <path d="M-8 107Q-2 110 0 103 2 110 8 107" fill="none" stroke="#2b2118" stroke-width="2"/>
</svg>
