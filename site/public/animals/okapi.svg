<svg xmlns="http://www.w3.org/2000/svg" viewBox="-60 0 120 150" stroke-linecap="round" stroke-linejoin="round">
  <path d="M-17 95-28 150H28L17 95Z" fill="#4d2620"/>
  <path d="M-22 132Q0 138 22 132M-24 142Q0 148 24 142" fill="none" stroke="#fff3e2" stroke-width="3.5"/>
  <path d="M15 56Q18 24 50 22 54 54 24 66Z" fill="#5f2f26"/><path d="M23 55Q26 34 44 30 45 49 25 59Z" fill="#e8ab98"/><path d="M7 48 9 37" fill="none" stroke="#4d2620" stroke-width="6"/>
  <g transform="scale(-1 1)"><path d="M15 56Q18 24 50 22 54 54 24 66Z" fill="#5f2f26"/><path d="M23 55Q26 34 44 30 45 49 25 59Z" fill="#e8ab98"/><path d="M7 48 9 37" fill="none" stroke="#4d2620" stroke-width="6"/></g>
  <path d="M0 44C22 44 28 58 26 74L17 108H-17L-26 74C-28 58-22 44 0 44Z" fill="#f1dfc8"/>
  <path d="M0 43C18 43 25 52 26 63 10 62 7 76 9 100H-9C-7 76-10 62-26 63-25 52-18 43 0 43Z" fill="#7d3d2c"/>
  <ellipse cx="0" cy="106" rx="19" ry="14" fill="#3a2420"/>
  <ellipse cx="16" cy="75" rx="3.8" ry="4.4" fill="#2b2118"/>
  <g transform="scale(-1 1)"><ellipse cx="16" cy="75" rx="3.8" ry="4.4" fill="#2b2118"/></g><ellipse cx="17.2" cy="73.4" rx="1.3" ry="1.3" fill="#fff"/><ellipse cx="-14.8" cy="73.4" rx="1.3" ry="1.3" fill="#fff"/>
  <ellipse cx="7" cy="102" rx="2.4" ry="3" fill="#a3837a"/>
  <g transform="scale(-1 1)"><ellipse cx="7" cy="102" rx="2.4" ry="3" fill="#a3837a"/></g>
  <path d="M-7 111Q0 116 7 111" fill="none" stroke="#c9aba0" stroke-width="2"/>
</svg>
