.scoreboard {
  grid-area: scores;
  display: grid;
  grid-template-columns: auto minmax(0, 1fr) auto;
  align-items: center;
  gap: 1rem;
}

p, h2 { margin: 0; }

/* Its height is fixed, so that the table doesn't jump as the news changes. */
.bulletin { height: 5.4rem; display: grid; align-content: center; text-align: center; }
.prompt { font: 600 1.3rem/1.3 var(--font-heading); }
.news { font-size: 0.9rem; line-height: 1.3; color: #e4dcc6; text-wrap: balance; }
.news i { color: var(--brass); }

.plaque {
  position: relative;
  display: flex;
  align-items: center;
  gap: 0.7rem;
  padding: 0.45rem 0.8rem;
  border-radius: 0.7rem;
  background: var(--paper);
  color: var(--ink);
  outline: 4px solid transparent;
  box-shadow: 0 3px 8px #0006;
  transition: outline-color 0.3s;
}

.plaque.country { flex-direction: row-reverse; text-align: right; }
.plaque.has-turn { outline-color: var(--family-light); }
.plaque h2 { font-size: 1.1rem; line-height: 1.1; color: var(--family-dark); }
.player { font-size: 0.75rem; line-height: 1.2; color: var(--faint-ink); }

.score {
  width: 2.2ch;
  font: 700 2.5rem/1 var(--font-heading);
  font-variant-numeric: lining-nums;
  text-align: center;
  color: var(--family);
}

.hand { display: block; width: 8rem; margin-top: 0.15rem; }
.spent { fill: #d5c8ab; }

.cut-off-worth {
  position: absolute;
  bottom: -0.8rem;
  padding: 0 0.5rem;
  border: 2px dashed var(--family);
  border-radius: 1rem;
  background: #e6e0d4;
  font-size: 0.75rem;
  font-weight: 700;
  color: var(--family-dark);
}
