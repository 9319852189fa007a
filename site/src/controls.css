.controls {
  grid-area: controls;
  display: grid;
  grid-template-columns: auto minmax(0, 14rem) 5rem auto minmax(0, 14rem) 3rem auto;
  justify-content: center;
  align-items: center;
  gap: 0.2rem 0.6rem;
  max-width: none;
  font-size: 0.9rem;
}

/* Rematch or Next dinner has a place kept for it at the left, where neither Flick nor Read the treaty has been. */
.afters { grid-area: controls; display: grid; grid-template-columns: minmax(7rem, 1fr) auto 1fr; justify-items: end; gap: 0.6rem; scroll-margin-bottom: 0.3rem; }
.afters .primary { min-width: 6.3rem; padding-inline: 0.7rem; }

/* With large text on a narrow screen, it gives up its padding, and then wraps. */
.afters .read { grid-column: 2; padding-inline: clamp(0.3rem, 50vw - 8.2rem, 1.4rem); white-space: normal; }

.reading { font-variant-numeric: tabular-nums; white-space: nowrap; color: #cfc8b2; }
button { padding-inline: 1.4rem; }
button[aria-disabled="true"] { opacity: 0.45; }

@media (max-width: 700px) {
  .controls { grid-template-columns: auto minmax(0, 1fr) 5rem auto; }
  .controls button { grid-area: 1 / 4 / 3; }
}
