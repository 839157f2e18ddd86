<svg xmlns="http://www.w3.org/2000/svg" viewBox="0 0 32 32" stroke="#3a2118" stroke-width="1.5" stroke-linejoin="round">
  <path d="M13 9q0-8 9-7q-1 7-9 7z" fill="#8fce62"/>
  <circle cx="13" cy="19" r="11" fill="#f6d3a1"/>
  <path d="M18 18h12v3H18z" fill="#eeb176"/>
  <path d="M12 15v1M18 14v1M10 23q3 4 7 2" fill="none" stroke-width="2" stroke-linecap="round"/>
</svg>
