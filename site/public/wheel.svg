<svg xmlns="http://www.w3.org/2000/svg" viewBox="0 0 32 32">
  <rect width="32" height="32" rx="8" fill="#101a20"/>
  <g fill="none" stroke="#4fe0cf" stroke-width="2.4">
    <circle cx="16" cy="16" r="10"/>
    <circle cx="16" cy="16" r="2.6"/>
    <path d="M6 15h7.5M18.5 15H26M16 19v7"/>
  </g>
</svg>
