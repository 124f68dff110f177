<svg xmlns="http://www.w3.org/2000/svg" viewBox="0 0 32 32" stroke="#2e2a33" stroke-linecap="round">
  <rect x="1" y="3" width="30" height="26" rx="7" fill="#82b1ee" stroke-width="1.5"/>
  <path d="M5 14l4-4M14 9h4M23 10l4 4" stroke-width="2.6"/>
  <path d="M9 21h0M23 21h0" stroke-width="4.5"/>
</svg>
