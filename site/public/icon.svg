<svg xmlns="http://www.w3.org/2000/svg" viewBox="0 0 32 32">
  <rect width="32" height="32" rx="7" fill="#3b4cca"/>
  <path d="M6 9v14M9 9v14M13 9v14M18.5 9v14M26 9v14" stroke="#fff" stroke-width="2" stroke-linecap="round"/>
</svg>
