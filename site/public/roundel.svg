<svg xmlns="http://www.w3.org/2000/svg" viewBox="0 0 40 40">
  <path d="M20 3 37 20 20 37 3 20Z" fill="#fffcf3" stroke="#b3202f" stroke-width="4" stroke-linejoin="round"/>
  <rect x="1" y="14" width="38" height="12" rx="2" fill="#1f4a8a"/>
  <path d="m8 17 6 3h12l6 3" fill="none" stroke="#fffcf3" stroke-width="2" stroke-linecap="round" stroke-linejoin="round"/>
</svg>
