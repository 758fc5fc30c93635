<svg xmlns="http://www.w3.org/2000/svg" viewBox="0 0 48 48" stroke-linecap="round" stroke-linejoin="round">
  <path d="M24 7C37 16 38 34 24 40 10 34 11 16 24 7Z" fill="#fff" fill-opacity=".4" stroke="#2b2118" stroke-opacity=".55" stroke-width="1.4" stroke-dasharray="3 3.5"/>
</svg>
