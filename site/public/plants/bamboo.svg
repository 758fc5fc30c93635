<svg xmlns="http://www.w3.org/2000/svg" viewBox="0 0 48 48" stroke-linecap="round" stroke-linejoin="round">
  <g transform="rotate(-17 24 39)"><path d="M24 45V8" fill="none" stroke="#5c6e0e" stroke-width="6.4"/><path d="M24 45V8" fill="none" stroke="#c6dc3c" stroke-width="4.4"/><path d="M21.5 15h5M21.5 24h5M21.5 33h5" fill="none" stroke="#5c6e0e" stroke-width="1.1"/></g>
  <g transform="rotate(17 24 39)"><path d="M24 45V8" fill="none" stroke="#5c6e0e" stroke-width="6.4"/><path d="M24 45V8" fill="none" stroke="#c6dc3c" stroke-width="4.4"/><path d="M21.5 15h5M21.5 24h5M21.5 33h5" fill="none" stroke="#5c6e0e" stroke-width="1.1"/></g>
  <g transform="rotate(0 24 39)"><path d="M24 45V4" fill="none" stroke="#5c6e0e" stroke-width="6.4"/><path d="M24 45V4" fill="none" stroke="#e1ec68" stroke-width="4.4"/><path d="M21.5 15h5M21.5 24h5M21.5 33h5" fill="none" stroke="#5c6e0e" stroke-width="1.1"/></g>
  <g transform="translate(17 24) rotate(-62) scale(0.75)" stroke="#4d6a0b"><path d="M0 0Q6-11 0-24-6-11 0 0Z" fill="#9fd01f"/><path d="M0-2V-19" fill="none" stroke-width=".6"/></g>
  <g transform="translate(17 25) rotate(-108) scale(0.62)" stroke="#4d6a0b"><path d="M0 0Q6-11 0-24-6-11 0 0Z" fill="#9fd01f"/><path d="M0-2V-19" fill="none" stroke-width=".6"/></g>
  <g transform="translate(31 24) rotate(68) scale(0.72)" stroke="#4d6a0b"><path d="M0 0Q6-11 0-24-6-11 0 0Z" fill="#9fd01f"/><path d="M0-2V-19" fill="none" stroke-width=".6"/></g>
  <g transform="translate(31 25) rotate(115) scale(0.6)" stroke="#4d6a0b"><path d="M0 0Q6-11 0-24-6-11 0 0Z" fill="#9fd01f"/><path d="M0-2V-19" fill="none" stroke-width=".6"/></g>
  <g transform="translate(31 16) rotate(42) scale(0.68)" stroke="#4d6a0b"><path d="M0 0Q6-11 0-24-6-11 0 0Z" fill="#9fd01f"/><path d="M0-2V-19" fill="none" stroke-width=".6"/></g>
  <path d="M19.5 39.5h9" fill="none" stroke="#d63b2f" stroke-width="3.2"/>
</svg>
