<svg xmlns="http://www.w3.org/2000/svg" viewBox="-32 -32 64 64">
  <circle r="28" fill="#761a14" stroke="#761a14" stroke-width="7" stroke-dasharray="6.3"/>
  <circle r="23" fill="#c5352b"/>
  <path d="M0-23A23 23 0 0 1 0 23Z" fill="#1f64ad"/>
  <path d="M0-23V23" stroke="#fffaf0" stroke-width="5"/>
</svg>
