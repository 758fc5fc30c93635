<svg xmlns="http://www.w3.org/2000/svg" viewBox="0 0 130 130" stroke-linecap="round" stroke-linejoin="round">
  <path d="M0 14Q0 4 10 4H58Q70 4 77 16L100 58 118 65Q127 69 127 80V130H0Z" fill="#1f7a4d"/>
  <path d="M14 18H56Q62 18 66 25L85 60H14Z" fill="#d5f1fb"/>
  <path d="M24 60Q26 48 42 48T60 60Z" fill="#f07b2c"/>
  <ellipse cx="42" cy="40" rx="10" ry="10" fill="#b9784e"/>
  <path d="M31 37Q31 25 42 25T53 35L59 37Z" fill="#ffd23f"/>
  <ellipse cx="47" cy="41" rx="1.3" ry="1.3" fill="#2b2118"/>
  <path d="M14 73H28" fill="none" stroke="#0f4a2d" stroke-width="4"/>
  <path d="M0 88H127V96H0Z" fill="#fff6dc"/>
  <ellipse cx="121" cy="78" rx="5" ry="6" fill="#ffd23f"/>
  <path d="M0 114H127Q130 114 130 118V126Q130 130 126 130H0Z" fill="#17432f"/>
</svg>
