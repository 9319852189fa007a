.scoreboard {
  grid-area: scores;
  display: grid;
  grid-template-columns: auto minmax(0, 1fr) auto;
  align-items: center;
  gap: 0.2rem 1rem;
  container-type: inline-size;
}

p, h2 { margin: 0; }

/* Its height is fixed, so that the table doesn't jump as the news changes. */
.bulletin { height: 5.4rem; display: grid; align-content: center; text-align: center; }
.prompt { font: 600 1.3rem/1.3 var(--font-heading); }
.news { font-size: 0.9rem; line-height: 1.3; color: #e4dcc6; text-wrap: balance; }
.news i { color: var(--brass); }

/* A long name makes the prompt smaller, since a second line would leave the news no room. */
.prompt { container-type: inline-size; overflow: clip; overflow-clip-margin: 0.3rem; }
.named { font-size: min(1em, 100cqw / (var(--letters) + 8)); }
.named bdi { white-space: pre-wrap; overflow-wrap: anywhere; }

.plaque {
  position: relative;
  display: flex;
  align-items: center;
  gap: 0.7rem;
  padding: 0.45rem 0.8rem;
  border-radius: 0.7rem;
  background: var(--paper);
  color: var(--ink);
  outline: 4px solid transparent;
  box-shadow: 0 3px 8px #0006;
  transition: outline-color 0.3s;
}

.plaque.country { grid-column: -2; flex-direction: row-reverse; text-align: right; }
.plaque.has-turn { outline-color: var(--family-light); }
.plaque h2 { font-size: 1.1rem; line-height: 1.1; color: var(--family-dark); }
.player, .rename { font-size: 0.75rem; line-height: 1.2; color: var(--faint-ink); }

/* A long name is cut short, so the plaque keeps its size. */
.details { min-width: 0; max-width: 8rem; }

.rename {
  display: block;
  width: 100%;
  min-height: 0;
  padding: 0;
  overflow: hidden;
  border-radius: 0.1rem;
  text-align: inherit;
  text-overflow: ellipsis;
  text-decoration: underline dotted;
  white-space: pre;
}

.plaque:has(.rename) { cursor: pointer; }
.plaque:has(.rename):hover { background: #fffaee; }
.plaque:has(.rename) .score { flex: none; }
.pencil { position: absolute; top: 0.4rem; right: 0.5rem; color: var(--family-dark); }
.country .pencil { right: auto; left: 0.5rem; }

.score {
  width: 2.2ch;
  font: 700 2.5rem/1 var(--font-heading);
  font-variant-numeric: lining-nums;
  text-align: center;
  color: var(--family);
}

.hand { display: block; width: 8rem; margin-top: 0.15rem; }
.country .hand { margin-left: auto; }
.spent { fill: #d5c8ab; }

.cut-off-worth {
  position: absolute;
  bottom: -1rem;
  padding: 0 0.5rem;
  border: 2px dashed var(--family);
  border-radius: 1rem;
  background: #e6e0d4;
  font-size: 0.75rem;
  font-weight: 700;
  color: var(--family-dark);
}

/* Where the news wouldn't fit between the plaques, it goes below their tags. */
@container (max-width: 57rem) {
  .bulletin { grid-area: 2 / 1 / 3 / -1; padding-top: 0.8rem; }
}

@media (max-width: 760px), (max-height: 500px) {
  .scoreboard { grid-template-columns: repeat(2, minmax(0, 1fr)); gap: 0.2rem 0.6rem; }
  .bulletin { height: 5.8rem; padding-top: 0.6rem; }
  .prompt { font-size: 1.1rem; }
  .news { font-size: 0.78rem; line-height: 1.2; }

  .plaque { gap: 0.4rem; padding: 0.25rem 0.5rem; outline-width: 3px; }
  .plaque h2 { font-size: 1rem; }
  .score { font-size: 2rem; }
  .hand { width: min(6rem, 24vw); }
  .cut-off-worth { bottom: -0.8rem; padding-inline: 0.3rem; border-width: 1px; font-size: 0.65rem; line-height: 1.3; }
}

@media (orientation: landscape) and (max-height: 500px) {
  .scoreboard { grid-template: auto 1fr auto / 1fr; padding-block: 0.5rem 0.6rem; }
  .bulletin { grid-area: auto; height: auto; }
  .named { font-size: inherit; }
}
