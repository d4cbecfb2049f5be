<svg xmlns="http://www.w3.org/2000/svg" viewBox="0 0 32 32">
  <circle cx="16" cy="16" r="14" fill="#f2c14e" stroke="#9a6b16" stroke-width="3"/>
  <path d="M19 2l-6 11 7 5-6 12" fill="none" stroke="#3a2210" stroke-width="3"/>
</svg>
