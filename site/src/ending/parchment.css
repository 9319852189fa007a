.parchment {
  --margin: 2.2rem;
  display: grid;
  grid-template: minmax(0, 1fr) auto / minmax(0, 1fr);
  gap: 0;
  width: min(54rem, 100vw - 1rem);
  max-width: none;
  padding: 0;
  border: 6px double #8a6420;
  border-radius: 0.3rem;
  background: radial-gradient(ellipse at 50% 40%, #fdf6e3 55%, #ecd9ab);
  color: var(--ink);
  font-family: var(--font-heading);
  animation: unroll 0.6s ease-out;
}

@keyframes unroll {
  from { clip-path: inset(0 0 100%); }
  to { clip-path: inset(0); }
}

h2, h3, p, ul, li, .pane, .choices { margin: 0; }

/* Only the text and the map scroll, so the buttons stay in view. */
.pane { --hint-height: 1.7rem; scroll-padding-bottom: var(--hint-height); }
@media screen { .pane { overflow: hidden auto; } }

/* The hint sticks to the foot of the pane until it reaches its own place, which is clipped off. */
.sheet { clip-path: inset(0 0 calc(var(--hint-height) + 1px)); }

.more {
  position: sticky;
  bottom: 0;
  display: flex;
  align-items: center;
  justify-content: center;
  gap: 0.3rem;
  height: var(--hint-height);
  background: linear-gradient(#ecd9abd0, #ecd9ab 45%);
  font: 600 0.85rem var(--font-sans);
  color: #66430b;
}

.terms {
  display: grid;
  grid-template: "heading heading" "articles annex" / minmax(0, 3fr) minmax(0, 2fr);
  gap: 1.4rem 1.8rem;
  padding: 1.6rem var(--margin) 0.2rem;
}

.heading { grid-area: heading; padding-bottom: 0.8rem; border-bottom: 1px solid #b9a173; text-align: center; }
h2 { font-size: 2.1rem; font-style: italic; line-height: 1.15; outline: none; }
.outcome { margin: 0.2rem 0; font-size: 1.35rem; font-weight: 700; font-variant: small-caps; letter-spacing: 0.04em; color: #7a5210; }
.preamble { max-width: 38rem; margin-inline: auto; font-size: 1rem; line-height: 1.3; text-wrap: balance; }
.occasion { font-size: 1rem; font-style: italic; color: var(--faint-ink); }

.proclamation {
  position: relative;
  margin: 1.9rem 0 0.7rem;
  padding: 1.6rem 0.9rem 0.8rem;
  border: 4px double var(--brass);
  background: var(--family-dark, #4a3416);
  color: var(--paper);
}

.proclamation p { font-size: 0.95rem; font-style: italic; line-height: 1.3; text-wrap: balance; }
.proclamation h3 { margin-block: 0.2rem; font-size: clamp(1.3rem, 4vw, 1.9rem); line-height: 1.15; color: #ffdf9b; }

.seal {
  position: absolute;
  top: -1.5rem;
  left: calc(50% - 1.4rem);
  display: grid;
  place-content: center;
  width: 2.8rem;
  height: 2.8rem;
  border: 3px double #66430b;
  border-radius: 50%;
  background: var(--brass);
  color: var(--ink);
  font-size: 1.3rem;
  animation: stamp 0.4s 1.3s ease-in backwards;
}

.articles { grid-area: articles; display: grid; gap: 0.7rem; align-content: start; }
.article { padding-left: 0.8rem; border-left: 4px solid var(--family, #8a8072); }
.article.stranded { border-left-style: dotted; }
.article h3 { font-size: 1.1rem; font-weight: 700; color: var(--family-dark, var(--ink)); }
.article ul { display: flex; flex-wrap: wrap; gap: 0.15rem 0.8rem; padding: 0; list-style: none; }
.article li { display: flex; align-items: center; gap: 0.3rem; font-size: 1rem; }
.article li > :global(svg) { width: 1.8rem; height: 1.8rem; }
.article p, .annex > p, .adjournment { font-size: 0.95rem; font-style: italic; color: var(--faint-ink); }
.penalty { font-size: 1.05rem; font-weight: 700; }

.annex { grid-area: annex; text-align: center; }
.annex > :global(svg) { display: block; width: 100%; border: 2px solid var(--ink); }

.signatures { display: flex; flex-wrap: wrap; justify-content: space-around; gap: 0.6rem; margin-top: 1rem; }
.signature { display: grid; justify-items: center; }
.signature svg { width: 3.2rem; animation: stamp 0.4s 0.7s ease-in backwards; }
.signature.country svg { animation-delay: 1s; }
.signature span { font: italic 1.6rem/1.2 "Snell Roundhand", "Segoe Script", var(--font-heading); color: var(--family-dark); rotate: -4deg; }
.signature .named { margin-block: 0.3rem; font-size: 1.3rem; rotate: -2deg; overflow: clip; overflow-clip-margin: 0.5rem; }
.signature bdi { white-space: pre-wrap; overflow-wrap: anywhere; }
.signature small { padding-inline: 0.5rem; border-top: 1px solid var(--faint-ink); font-size: 0.85rem; color: var(--faint-ink); }

@keyframes stamp { from { scale: 3; opacity: 0; } }

.choices {
  display: flex;
  flex-wrap: wrap;
  gap: 0.3rem 0.5rem;
  padding: 0.7rem var(--margin);
  border-top: 1px solid #b9a173;
  font-family: var(--font-sans);
}

.choices .ghost { margin-left: auto; }

@media (max-width: 700px) {
  .parchment { --margin: 1rem; }
  .terms { grid-template: "heading" "articles" "annex" / minmax(0, 1fr); padding-top: 1rem; }
  .annex > :global(svg) { max-width: 80svh; margin-inline: auto; }
  .choices button { padding-inline: 0.55rem; }
  h2 { font-size: 1.5rem; }
}
