<svg xmlns="http://www.w3.org/2000/svg" viewBox="0 0 32 32" fill="none">
  <path d="M20 4.7A12 12 0 1 0 25 8" stroke="#2f6b55" stroke-width="4" stroke-linecap="round"/>
  <circle cx="16" cy="16" r="4" fill="#a93a26"/>
</svg>
