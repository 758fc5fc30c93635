<svg xmlns="http://www.w3.org/2000/svg" viewBox="-60 0 120 150" stroke-linecap="round" stroke-linejoin="round">
  <path d="M26 146Q52 138 49 112" fill="none" stroke="#c9501f" stroke-width="18"/>
  <path d="M34 134l8 14M41 124l16 5" fill="none" stroke="#ffd9ae" stroke-width="4"/>
  <path d="M-31 150Q-34 108 0 104 34 108 31 150Z" fill="#47231b"/>
  <path d="M14 58Q26 34 45 36 52 56 40 74Z" fill="#fff7ea"/><path d="M24 58Q30 45 40 44 43 56 37 66Z" fill="#5a2a1c"/>
  <g transform="scale(-1 1)"><path d="M14 58Q26 34 45 36 52 56 40 74Z" fill="#fff7ea"/><path d="M24 58Q30 45 40 44 43 56 37 66Z" fill="#5a2a1c"/></g>
  <path d="M0 50C28 50 42 68 47 94 36 114 18 120 0 120S-36 114-47 94C-42 68-28 50 0 50Z" fill="#dd5f26"/>
  <path d="M28 86Q38 84 43 96 36 108 24 112 30 100 28 86Z" fill="#fff7ea"/><ellipse cx="14" cy="72" rx="6" ry="4" fill="#fff7ea" transform="rotate(-15 14 72)"/>
  <g transform="scale(-1 1)"><path d="M28 86Q38 84 43 96 36 108 24 112 30 100 28 86Z" fill="#fff7ea"/><ellipse cx="14" cy="72" rx="6" ry="4" fill="#fff7ea" transform="rotate(-15 14 72)"/></g>
  <ellipse cx="0" cy="103" rx="17" ry="14" fill="#fff7ea"/>
  <ellipse cx="17" cy="86" rx="3.8" ry="4.4" fill="#2b2118"/>
  <g transform="scale(-1 1)"><ellipse cx="17" cy="86" rx="3.8" ry="4.4" fill="#2b2118"/></g><ellipse cx="18.2" cy="84.4" rx="1.3" ry="1.3" fill="#fff"/><ellipse cx="-15.8" cy="84.4" rx="1.3" ry="1.3" fill="#fff"/>
  <path d="M-6 96Q0 93 6 96 4 102 0 103-4 102-6 96Z" fill="#2b2118"/>
  <path d="M-7 108Q-2 111 0 104 2 111 7 108" fill="none" stroke="#2b2118" stroke-width="2"/>
</svg>
