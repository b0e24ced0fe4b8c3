<svg xmlns="http://www.w3.org/2000/svg" viewBox="0 0 32 32">
  <rect width="32" height="32" rx="8" fill="#2f6b4a"/>
  <path d="M9 23 16 9 23 23" fill="none" stroke="#fff" stroke-width="2"/>
  <g fill="#fff"><circle cx="16" cy="9" r="4"/><circle cx="9" cy="23" r="4"/><circle cx="23" cy="23" r="4"/></g>
</svg>
