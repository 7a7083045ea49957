<svg xmlns="http://www.w3.org/2000/svg" viewBox="0 0 32 32" stroke-width="2.5">
  <rect width="32" height="32" rx="7" fill="#191826"/>
  <path d="M16 15L32 13" stroke="#f0605a"/>
  <path d="M16 15L32 17" stroke="#f5c84c"/>
  <path d="M16 15L32 21" stroke="#62d07a"/>
  <path d="M16 15L32 25" stroke="#7a8cf5"/>
  <path d="M0 18L9 15M14 6L24 24H4z" fill="#191826" stroke="#f7ecd8" stroke-linejoin="round"/>
</svg>
