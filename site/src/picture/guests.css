.chair { fill: #5a3419; }
.chair-back { fill: none; stroke: #8a5629; stroke-width: 20; stroke-linecap: round; }

/* The territory shows through the mat, since the seat can be taken like any other spot. */
.placemat { fill: #fffaf066; stroke: var(--family-dark); stroke-width: 5; }
.placemat-trim { fill: none; stroke: var(--family-dark); stroke-width: 4; stroke-dasharray: 10 10; }
.seat { fill: #e8bd68; stroke: #8a6420; stroke-width: 4; }

.cutlery { fill: none; stroke: #6f7479; stroke-width: 7; stroke-linecap: round; stroke-linejoin: round; }
.sleeve { fill: none; stroke: var(--family); stroke-width: 44; stroke-linecap: round; }
.shoulders { fill: var(--family); }
.skin { fill: #e9b48c; stroke: #b17c55; stroke-width: 3; }
.hair { fill: #dcdad6; stroke: #96928c; stroke-width: 3; }
.straw { fill: #e9c873; stroke: #b08d38; stroke-width: 3; }
.hatband { fill: var(--family-dark); }
