<svg xmlns="http://www.w3.org/2000/svg" viewBox="-16 -16 32 32">
  <circle r="16" fill="#172521"/>
  <g fill="none" stroke="#f5cd34" stroke-width="2">
    <circle r="4.5"/>
    <circle r="12"/>
    <path d="M0 4.5V12M0-4.5V-12M4 2.2 10.4 6M-4 2.2-10.4 6M4-2.2 10.4-6M-4-2.2-10.4-6"/>
  </g>
</svg>
