<svg xmlns="http://www.w3.org/2000/svg" viewBox="0 0 32 32">
  <rect width="32" height="32" rx="8" fill="#1f3024"/>
  <path d="M16 16C12 8 5 10 5 16s7 8 11 0 11-6 11 0-7 8-11 0" fill="none" stroke="#ffc93c" stroke-width="3.5"/>
</svg>
