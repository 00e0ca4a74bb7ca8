<svg xmlns="http://www.w3.org/2000/svg" viewBox="0 0 32 32">
  <rect width="32" height="32" rx="7" fill="#0b1220"/>
  <g fill="none" stroke="#c9d5ee" stroke-width="1.8" stroke-linecap="round">
    <circle cx="16" cy="16" r="11"/>
    <path d="M16 16L24 8M3 28H29"/>
  </g>
  <circle cx="24" cy="8" r="4.5" fill="#ffb938"/>
</svg>
