.menu {
  grid-area: menu;
  align-self: center;
  max-height: 100%;
  overflow-y: auto;
  padding: 1rem 0.9rem;
  border-radius: 0.25rem;
  background: var(--paper);
  color: var(--ink);
  outline: 1px solid #b9a173;
  outline-offset: -0.4rem;
  box-shadow: 0 4px 14px #0007;
}

h2 { margin: 0 0 0.4rem; font-size: 1.3rem; font-style: italic; text-align: center; }
p { margin: 0.4rem 0 0; font-size: 0.75rem; text-align: center; color: var(--faint-ink); }
ul { margin: 0; padding: 0; list-style: none; }
li { margin: 0; }

button {
  display: grid;
  grid-template: "picture name points" auto "picture standing points" auto / 2.3rem 1fr auto;
  align-items: center;
  gap: 0 0.55rem;
  width: 100%;
  padding: 0.25rem 0.35rem;
  border-radius: 0.4rem;
  line-height: 1.2;
  text-align: left;
  cursor: help;
}

button.pointed-at { background: #efe1bd; }
button > :global(svg) { grid-area: picture; width: 100%; height: auto; }

.name { grid-area: name; font: 600 0.98rem/1.2 var(--font-heading); }
.standing { grid-area: standing; font-size: 0.76rem; font-weight: 600; color: var(--family, var(--faint-ink)); }

.points {
  grid-area: points;
  position: relative;
  display: grid;
  place-content: center;
  width: 1.65rem;
  height: 1.65rem;
  border: 2px solid var(--family, #8a8072);
  border-radius: 50%;
  font-size: 0.9rem;
  font-weight: 700;
}

.won .points { background: var(--family); color: #fff; }
.stranded .points { border-style: dashed; background: #e6e0d4; }
.points svg { position: absolute; top: -0.4rem; right: -0.5rem; width: 1rem; height: 1rem; }
.points .leftover { top: auto; bottom: -0.4rem; }
.legend svg { display: inline; width: 1rem; margin-right: 0.25rem; vertical-align: -0.25rem; }
.stranded .name { color: var(--faint-ink); }

@media (orientation: portrait), (max-width: 1000px), (max-height: 500px) {
  .menu { max-height: none; margin-top: 0.6rem; }
  ul { display: grid; grid-template-columns: repeat(auto-fill, minmax(min(14rem, 100%), 1fr)); column-gap: 1rem; }
}
