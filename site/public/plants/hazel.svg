<svg xmlns="http://www.w3.org/2000/svg" viewBox="0 0 48 48" stroke-linecap="round" stroke-linejoin="round">
  <path d="M21 46 27 30M27 46 21 30M24 46V20" fill="none" stroke="#6b4020" stroke-width="2.2"/>
  <g transform="translate(24 24) rotate(0) scale(1.12)" stroke="#12451c"><path d="M0-1C-5 2-11-3-10-9l1.5-1-.5-3 2.5-.5.5-3 2.5 0L0-20l2.5 3.5 2.5 0 .5 3 2.5.5-.5 3L10-9C11-3 5 2 0-1Z" fill="#2f8f3a"/><path d="M0-1V-16M0-5l-6-4M0-5l6-4M0-10l-4-3M0-10l4-3" fill="none" stroke-width=".6"/></g>
  <g transform="translate(21 32) rotate(-58) scale(1.02)" stroke="#12451c"><path d="M0-1C-5 2-11-3-10-9l1.5-1-.5-3 2.5-.5.5-3 2.5 0L0-20l2.5 3.5 2.5 0 .5 3 2.5.5-.5 3L10-9C11-3 5 2 0-1Z" fill="#3fa548"/><path d="M0-1V-16M0-5l-6-4M0-5l6-4M0-10l-4-3M0-10l4-3" fill="none" stroke-width=".6"/></g>
  <g transform="translate(27 32) rotate(58) scale(1.02)" stroke="#12451c"><path d="M0-1C-5 2-11-3-10-9l1.5-1-.5-3 2.5-.5.5-3 2.5 0L0-20l2.5 3.5 2.5 0 .5 3 2.5.5-.5 3L10-9C11-3 5 2 0-1Z" fill="#278234"/><path d="M0-1V-16M0-5l-6-4M0-5l6-4M0-10l-4-3M0-10l4-3" fill="none" stroke-width=".6"/></g>
  <g stroke="#5a3113"><ellipse cx="20.5" cy="30" rx="4" ry="4.5" fill="#c9803a"/><ellipse cx="27.5" cy="31" rx="4" ry="4.5" fill="#b36a2a"/></g>
  <path d="M20.5 39.5h7" fill="none" stroke="#d63b2f" stroke-width="3.2"/>
</svg>
