<svg xmlns="http://www.w3.org/2000/svg" viewBox="0 0 48 48" stroke-linecap="round" stroke-linejoin="round">
  <path d="M27 46Q17 30 16 12M21 46Q31 30 32 14M24 46V8" fill="none" stroke="#a9761c" stroke-width="1.8"/>
  <path d="M0 0Q7-8 3-20-4-11 0 0Z" transform="translate(16 13) scale(-0.72 0.72) rotate(55)" fill="#5fbfae" stroke="#1f6660" stroke-width="1.1"/>
  <path d="M0 0Q7-8 3-20-4-11 0 0Z" transform="translate(16 16) scale(-0.85 0.85) rotate(108)" fill="#a9e3d2" stroke="#1f6660" stroke-width="1.1"/>
  <path d="M0 0Q7-8 3-20-4-11 0 0Z" transform="translate(17 22) scale(-0.9 0.9) rotate(120)" fill="#5fbfae" stroke="#1f6660" stroke-width="1.1"/>
  <path d="M0 0Q7-8 3-20-4-11 0 0Z" transform="translate(19 29) scale(-0.85 0.85) rotate(122)" fill="#a9e3d2" stroke="#1f6660" stroke-width="1.1"/>
  <path d="M0 0Q7-8 3-20-4-11 0 0Z" transform="translate(32 14) scale(0.72 0.72) rotate(45)" fill="#a9e3d2" stroke="#1f6660" stroke-width="1.1"/>
  <path d="M0 0Q7-8 3-20-4-11 0 0Z" transform="translate(32 17) scale(0.85 0.85) rotate(108)" fill="#5fbfae" stroke="#1f6660" stroke-width="1.1"/>
  <path d="M0 0Q7-8 3-20-4-11 0 0Z" transform="translate(31 23) scale(0.9 0.9) rotate(120)" fill="#a9e3d2" stroke="#1f6660" stroke-width="1.1"/>
  <path d="M0 0Q7-8 3-20-4-11 0 0Z" transform="translate(29 30) scale(0.85 0.85) rotate(122)" fill="#5fbfae" stroke="#1f6660" stroke-width="1.1"/>
  <path d="M0 0Q7-8 3-20-4-11 0 0Z" transform="translate(24 15) scale(0.72 0.72) rotate(-22)" fill="#a9e3d2" stroke="#1f6660" stroke-width="1.1"/>
  <path d="M0 0Q7-8 3-20-4-11 0 0Z" transform="translate(24 21) scale(0.75 0.75) rotate(12)" fill="#5fbfae" stroke="#1f6660" stroke-width="1.1"/>
  <path d="M0 0Q7-8 3-20-4-11 0 0Z" transform="translate(24 28) scale(-0.8 0.8) rotate(12)" fill="#5fbfae" stroke="#1f6660" stroke-width="1.1"/>
  <path d="M0 0Q7-8 3-20-4-11 0 0Z" transform="translate(24 35) scale(0.85 0.85) rotate(4)" fill="#a9e3d2" stroke="#1f6660" stroke-width="1.1"/>
  <path d="M20.5 39.5h7" fill="none" stroke="#d63b2f" stroke-width="3.2"/>
</svg>
