<svg xmlns="http://www.w3.org/2000/svg" viewBox="0 0 32 32">
  <rect width="32" height="32" rx="7" fill="#33296b"/>
  <path d="M7 26Q9 9 26 7" fill="none" stroke="#a8487f" stroke-width="5"/>
  <path d="M7 26Q9 9 26 7" fill="none" stroke="#ff7fb6" stroke-width="7" stroke-dasharray="2.4 1.6"/>
</svg>
