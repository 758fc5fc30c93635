input { width: 100%; min-width: 0; padding: 0; background: #fffaf0; color: var(--ink); font-size: 1.25rem; font-weight: 700; text-align: center }
input[aria-invalid="true"] { border-color: #b3261e; box-shadow: 0 0 0 1px #b3261e; color: #b3261e }
