<svg xmlns="http://www.w3.org/2000/svg" viewBox="0 0 32 32" fill="none" stroke-width="2.5">
  <rect width="32" height="32" rx="7" fill="#0d3b45"/>
  <circle cx="12" cy="16" r="8" stroke="#ffc95c"/>
  <circle cx="20" cy="16" r="8" stroke="#c9a2ff"/>
</svg>
