<svg xmlns="http://www.w3.org/2000/svg" viewBox="-60 0 120 150" stroke-linecap="round" stroke-linejoin="round">
  <path d="M-57 150Q-58 96 0 92 58 96 57 150Z" fill="#2c2d38"/>
  <ellipse cx="0" cy="152" rx="26" ry="20" fill="#565868"/>
  <ellipse cx="37" cy="78" rx="7" ry="9" fill="#565868"/>
  <g transform="scale(-1 1)"><ellipse cx="37" cy="78" rx="7" ry="9" fill="#565868"/></g>
  <path d="M0 28C22 28 36 54 38 86 39 112 22 124 0 124S-39 112-38 86C-36 54-22 28 0 28Z" fill="#3b3c4a"/>
  <ellipse cx="13" cy="75" rx="16" ry="15" fill="#9798a8"/>
  <g transform="scale(-1 1)"><ellipse cx="13" cy="75" rx="16" ry="15" fill="#9798a8"/></g>
  <ellipse cx="0" cy="100" rx="27" ry="20" fill="#aeafbd"/>
  <path d="M-25 66Q-13 58 0 66 13 58 25 66" fill="none" stroke="#23242d" stroke-width="5"/>
  <ellipse cx="13" cy="76" rx="3.8" ry="4.4" fill="#2b2118"/>
  <g transform="scale(-1 1)"><ellipse cx="13" cy="76" rx="3.8" ry="4.4" fill="#2b2118"/></g><ellipse cx="14.2" cy="74.4" rx="1.3" ry="1.3" fill="#fff"/><ellipse cx="-11.8" cy="74.4" rx="1.3" ry="1.3" fill="#fff"/>
  <path d="M-13 93Q-11 82 0 84 11 82 13 93 0 99-13 93Z" fill="#6b6d7e"/>
  <ellipse cx="5.5" cy="91" rx="3" ry="2.4" fill="#2b2118" transform="rotate(25 5.5 91)"/>
  <g transform="scale(-1 1)"><ellipse cx="5.5" cy="91" rx="3" ry="2.4" fill="#2b2118" transform="rotate(25 5.5 91)"/></g>
  <path d="M-13 105Q0 114 13 105" fill="none" stroke="#2b2118" stroke-width="2"/>
</svg>
