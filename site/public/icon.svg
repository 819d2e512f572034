<svg xmlns="http://www.w3.org/2000/svg" viewBox="0 0 32 32">
  <circle cx="16" cy="16" r="16" fill="#fbd592"/>
  <g fill="#1d1430" transform="rotate(35 16 16)">
    <ellipse cx="16" cy="11" rx="6" ry="8"/>
    <rect x="14.3" y="16" width="3.4" height="14" rx="1.7"/>
  </g>
  <circle cx="20" cy="10.5" r="2.4" fill="#fffbe0"/>
</svg>
