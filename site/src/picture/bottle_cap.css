.shadow { fill: #2a160a66; }
.teeth { fill: var(--family-dark); stroke: var(--family-dark); stroke-width: 3; stroke-linejoin: round; }
.top { fill: var(--family); stroke: #fff9; stroke-width: 2.5; }
.emblem { fill: #fffaf0; }
