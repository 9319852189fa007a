/* Its height is fixed, and style.css takes as much from the table's. */
.tally {
  grid-area: tally;
  display: flex;
  align-items: center;
  justify-content: center;
  gap: 1rem;
  height: 2.3rem;
  border-block: 1px solid #e8bd6866;
  background: #0003;
  line-height: 1.15;
  white-space: nowrap;
}

p { margin: 0; }
.position { display: flex; gap: 0.8em; font-size: 0.95rem; }
.which { color: var(--brass); }
.totals b { color: var(--family-light); }

@media (max-width: 760px), (max-height: 500px) {
  .tally { gap: 0.4rem; }
  .position { font-size: 0.78rem; }
}
