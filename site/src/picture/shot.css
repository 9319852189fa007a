.halo { fill: #fffaf0aa; stroke: var(--family-dark); stroke-width: 5; }
.beckon { fill: none; stroke: var(--family-dark); stroke-width: 6; animation: beckon 1.5s ease-out infinite; }

.guide-edging, .guide { fill: none; stroke-linecap: round; stroke-dasharray: 0 30; }
.guide-edging { stroke: #fffaf0; stroke-width: 21; }
.guide { stroke: var(--family-dark); stroke-width: 13; }
.guide-end { fill: var(--family-dark); stroke: #fffaf0; stroke-width: 5; }
.wedge { fill: var(--brass); stroke: var(--ink); stroke-width: 4; stroke-linejoin: round; }

.clink { fill: none; stroke: #fff; stroke-width: 9; opacity: 0; animation: ring 0.45s ease-out; }
.falling { opacity: 0; animation: tumble 0.8s ease-in; }

/* These can lie over a dish, and the marks stay there unseen once they have faded. */
.tee, .clink, .falling { pointer-events: none; }

.beckon, .clink, .falling { transform-box: fill-box; transform-origin: center; }

@keyframes beckon { to { scale: 1.9; opacity: 0; } }
@keyframes ring { from { scale: 0.2; opacity: 1; } }
@keyframes tumble {
  from, 60% { opacity: 1; }
  to { scale: 0.3; rotate: 400deg; }
}
