<svg xmlns="http://www.w3.org/2000/svg" viewBox="-60 0 120 150" stroke-linecap="round" stroke-linejoin="round">
  <path d="M-13 70-21 150H21L13 70Z" fill="#e8962e"/>
  <path d="M-15 96l12 2 2 12-16 3zM5 104l12-2 2 17-12 1zM-13 122l13-2 4 13-14 5zM8 134l12-3 1 19H6z" fill="#9c4d1a"/>
  <path d="M8 28 11 10" fill="none" stroke="#e8962e" stroke-width="6"/><ellipse cx="11" cy="8" rx="5.5" ry="5" fill="#7a3b14"/><path d="M18 36Q30 18 47 25 40 44 20 44Z" fill="#e8962e"/><path d="M24 37Q32 26 41 28 36 38 24 40Z" fill="#fbd9b0"/>
  <g transform="scale(-1 1)"><path d="M8 28 11 10" fill="none" stroke="#e8962e" stroke-width="6"/><ellipse cx="11" cy="8" rx="5.5" ry="5" fill="#7a3b14"/><path d="M18 36Q30 18 47 25 40 44 20 44Z" fill="#e8962e"/><path d="M24 37Q32 26 41 28 36 38 24 40Z" fill="#fbd9b0"/></g>
  <path d="M0 22C20 22 26 36 24 50L19 76H-19L-24 50C-26 36-20 22 0 22Z" fill="#f5a93f"/>
  <path d="M-6 27h11l2 8-7 5-7-5z" fill="#b05c20"/>
  <ellipse cx="19" cy="58" rx="3" ry="4" fill="#b05c20"/>
  <g transform="scale(-1 1)"><ellipse cx="19" cy="58" rx="3" ry="4" fill="#b05c20"/></g>
  <ellipse cx="0" cy="75" rx="22" ry="16" fill="#fff0d2"/>
  <ellipse cx="12" cy="48" rx="3.8" ry="4.4" fill="#2b2118"/>
  <g transform="scale(-1 1)"><ellipse cx="12" cy="48" rx="3.8" ry="4.4" fill="#2b2118"/></g><ellipse cx="13.2" cy="46.4" rx="1.3" ry="1.3" fill="#fff"/><ellipse cx="-10.8" cy="46.4" rx="1.3" ry="1.3" fill="#fff"/>
  <ellipse cx="7" cy="70" rx="2.2" ry="3" fill="#7a3b14"/>
  <g transform="scale(-1 1)"><ellipse cx="7" cy="70" rx="2.2" ry="3" fill="#7a3b14"/></g>
  <path d="M-9 80Q0 87 9 80" fill="none" stroke="#7a3b14" stroke-width="2"/>
</svg>
