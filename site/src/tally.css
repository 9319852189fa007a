/* Its height is fixed, and style.css takes as much from the table's. */
.tally {
  grid-area: tally;
  display: flex;
  align-items: center;
  justify-content: center;
  gap: 1rem;
  height: 2.3rem;
  border-block: 1px solid #e8bd6866;
  background: #0003;
  line-height: 1.1;
  white-space: nowrap;
}

p { margin: 0; }
.lines { display: flex; flex-wrap: wrap; align-items: center; justify-content: center; }
.position { display: flex; gap: 0.8em; font-size: 0.95rem; }
.which { color: var(--brass); }
.totals b { color: var(--family-light); }
.result { margin-inline: 1em; padding: 0.05em 0.6em; border-radius: 1em; background: var(--brass); color: var(--ink); font: 700 1rem/1 var(--font-heading); }

@media (max-width: 760px), (max-height: 500px) {
  .tally { gap: 0.4rem; }
  .position { font-size: min(0.78rem, 3.6vw); }
  .lines { flex-direction: column; gap: 0.1rem; }
  .result { margin: 0; font-size: min(0.78rem, 3.6vw); }
}

@media (max-width: 700px) { .words { display: none; } }
