.shadow { fill: #2a160a4d; }
.china { fill: #fffdf7; stroke: #b9ad97; stroke-width: 3; }
.well { fill: #f1ead9; }

.rim { fill: none; stroke: var(--family, #8a8072); stroke-width: 9; transition: stroke 0.25s; }
.stranded .rim { stroke-dasharray: 14 12; }

.pin-ring { fill: var(--family, #8a8072); }

.gone-cold { fill: #d9d3c7; opacity: 0; transition: opacity 0.3s; }
.stranded .gone-cold { opacity: 0.6; }

.flag { animation: plant 0.25s ease-in; }
:global(.upright) .flag { transform: rotate(90deg) scale(1.2); }
.flag text { font: 700 43px var(--font-sans); text-anchor: middle; fill: var(--ink); }
.pennant { fill: #fffaf0; stroke: var(--family, var(--ink)); stroke-width: 4; stroke-linejoin: round; }
.won .pennant { fill: var(--family); stroke: #fffaf0; }
.won .flag text { fill: #fff; }
.pick { stroke: var(--ink); stroke-width: 6; stroke-linecap: round; }
.foot { fill: #fffaf0; stroke: var(--ink); stroke-width: 4; }
.stranded .pennant { fill: #e6e0d4; }
.strike { fill: var(--ink); stroke: #fffaf0; stroke-width: 3; }
.strike path { stroke-width: 6.5; stroke-linecap: round; }
.leftover-mark { fill: #ffd15c; stroke: var(--ink); stroke-width: 3; }
.leftover-mark path { fill: none; stroke-width: 4.5; stroke-linecap: round; stroke-linejoin: round; }

/* It drops in rather than growing, since scaling text lays it out again on every frame. */
@keyframes plant { from { translate: 0 -45px; opacity: 0.2; } }
