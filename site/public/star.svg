<svg xmlns="http://www.w3.org/2000/svg" viewBox="-16 -16 32 32">
  <g fill="#0d3b32" stroke="#d9b45f" stroke-width="1.2">
    <rect x="-10.5" y="-10.5" width="21" height="21"/>
    <rect x="-10.5" y="-10.5" width="21" height="21" transform="rotate(45)"/>
  </g>
  <circle r="4" fill="#d9b45f"/>
</svg>
