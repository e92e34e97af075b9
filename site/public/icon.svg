<svg xmlns="http://www.w3.org/2000/svg" viewBox="0 0 32 32" fill="none" stroke-width="4" stroke-linecap="round">
  <rect width="32" height="32" rx="7" fill="#26222b"/>
  <path d="M22 5c0 12-12 10-12 22" stroke="#f2b524"/>
  <path d="M10 5c0 12 12 10 12 22" stroke="#e0448c"/>
</svg>
