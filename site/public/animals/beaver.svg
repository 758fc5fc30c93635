<svg xmlns="http://www.w3.org/2000/svg" viewBox="-60 0 120 150" stroke-linecap="round" stroke-linejoin="round">
  <ellipse cx="42" cy="124" rx="13" ry="27" fill="#4a3024" transform="rotate(20 42 124)"/>
  <path d="M36 112l17 7M33 122l18 7M47 103l-11 36" fill="none" stroke="#2f1e16" stroke-width="1.4"/>
  <path d="M-38 150Q-42 104 0 100 42 104 38 150Z" fill="#7a4826"/>
  <ellipse cx="0" cy="150" rx="20" ry="20" fill="#b98553"/>
  <ellipse cx="29" cy="60" rx="10" ry="10" fill="#7a4826"/><ellipse cx="29" cy="61" rx="5" ry="5" fill="#47291a"/>
  <g transform="scale(-1 1)"><ellipse cx="29" cy="60" rx="10" ry="10" fill="#7a4826"/><ellipse cx="29" cy="61" rx="5" ry="5" fill="#47291a"/></g>
  <path d="M0 52C26 52 36 70 39 94 40 114 20 122 0 122S-40 114-39 94C-36 70-26 52 0 52Z" fill="#9a5f33"/>
  <path d="M-8 102H8V117Q0 120-8 117Z" fill="#fff8e6"/>
  <path d="M0 104V118" fill="none" stroke="#c9a877" stroke-width="1.3"/>
  <ellipse cx="11" cy="99" rx="14" ry="10" fill="#e3bb8a"/><path d="M19 97 36 93M19 102 36 104" fill="none" stroke="#47291a" stroke-width="1.2"/>
  <g transform="scale(-1 1)"><ellipse cx="11" cy="99" rx="14" ry="10" fill="#e3bb8a"/><path d="M19 97 36 93M19 102 36 104" fill="none" stroke="#47291a" stroke-width="1.2"/></g>
  <ellipse cx="0" cy="91" rx="8" ry="6" fill="#2b2118"/>
  <ellipse cx="16" cy="78" rx="3.8" ry="4.4" fill="#2b2118"/>
  <g transform="scale(-1 1)"><ellipse cx="16" cy="78" rx="3.8" ry="4.4" fill="#2b2118"/></g><ellipse cx="17.2" cy="76.4" rx="1.3" ry="1.3" fill="#fff"/><ellipse cx="-14.8" cy="76.4" rx="1.3" ry="1.3" fill="#fff"/>
</svg>
