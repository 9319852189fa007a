.explanation { fill: none; stroke-linecap: round; stroke-linejoin: round; pointer-events: none; }
.reach { fill: #fff3; stroke: #3a2418aa; stroke-width: 4; stroke-dasharray: 4 14; }
.route-edging { stroke: var(--ink); stroke-width: 17; }
.route { stroke: #ffd766; stroke-width: 9; stroke-dasharray: 30 18; animation: march 0.7s linear 6; }

@keyframes march { to { stroke-dashoffset: 48; } }
