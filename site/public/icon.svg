<svg xmlns="http://www.w3.org/2000/svg" viewBox="0 0 32 32">
  <rect width="32" height="32" rx="7" fill="#17605b"/>
  <g fill="#fff">
    <rect x="5" y="13" width="22" height="6" rx="3"/>
    <circle cx="9" cy="8" r="2.6"/><circle cx="16" cy="8" r="2.6"/><circle cx="23" cy="8" r="2.6"/>
    <circle cx="12.5" cy="24" r="2.6"/><circle cx="19.5" cy="24" r="2.6" fill="#f5c451"/>
  </g>
</svg>
