<svg xmlns="http://www.w3.org/2000/svg" viewBox="0 0 32 32">
  <rect width="32" height="32" rx="7" fill="#1f5c4a"/>
  <path d="M7 9h18M13 16h12M13 23h12" stroke="#f4f7ea" stroke-width="3" stroke-linecap="round"/>
  <path d="M8 13v10h1M8 16h1" fill="none" stroke="#ff9d8a" stroke-width="2" stroke-linecap="round"/>
</svg>
