<svg xmlns="http://www.w3.org/2000/svg" viewBox="0 0 32 32">
  <rect width="32" height="32" rx="7" fill="#14101c"/>
  <path d="M5 14q2.5-5 5 0t6-3l11 13" fill="none" stroke="#f0c069" stroke-width="3" stroke-linecap="round" stroke-linejoin="round"/>
</svg>
