.floor-shadow { fill: #0005; }
.wood { fill: #7a4a26; stroke: #4a2a14; stroke-width: 5; }
.hem { fill: none; stroke: #96602f; stroke-width: 14; }
.linen { fill: #fdf6e6; }
.faded { fill: #d9d3c7; }
.dye { fill: var(--family); }
.seams { fill: none; stroke: #fff; stroke-width: 3; opacity: 0.55; }

/* The border is a white ribbon, since the line itself belongs to nobody. */
.border-edging, .border, .border-stitches { fill: none; stroke-linecap: round; }
.border-edging { stroke: #3a2418; stroke-width: 22; }
.border { stroke: #fffaf0; stroke-width: 14; }
.border-stitches { stroke: #3a2418; stroke-width: 4; stroke-dasharray: 14 16; }

.joined.town { fill: url(#gingham-town); }
.joined.country { fill: url(#gingham-country); }
.cut-off.town { fill: url(#stripes-town); }
.cut-off.country { fill: url(#stripes-country); }
