<svg xmlns="http://www.w3.org/2000/svg" viewBox="0 0 32 32">
  <circle cx="16" cy="16" r="16" fill="#17291f"/>
  <g fill="#ffc04d">
    <ellipse cx="12.5" cy="19.5" rx="3.2" ry="8" transform="rotate(12 12.5 19.5)"/>
    <ellipse cx="19.5" cy="19.5" rx="3.2" ry="8" transform="rotate(-12 19.5 19.5)"/>
    <ellipse cx="16" cy="10" rx="4.6" ry="4"/>
  </g>
  <circle cx="11.5" cy="7.5" r="2" fill="#ff3b26"/>
  <circle cx="20.5" cy="7.5" r="2" fill="#ff3b26"/>
</svg>
