@import "stet/look";

@palette { color: #c8902c; gray: warm }

:root {
  --font-heading: "Iowan Old Style", "Palatino Linotype", Palatino, Georgia, "Liberation Serif", serif;
  --paper: #fbf3df;
  --ink: #33221a;
  --faint-ink: #6f5b4a;
  --brass: #e8bd68;
  --button-height: 2rem;
}

/* The look makes buttons taller for a finger, so the table has to allow for that. */
@media (pointer: coarse) { :root { --button-height: 2.75rem; } }

/* Anything with a family's class can use that family's colors. */
.town { --family: #c5352b; --family-dark: #761a14; --family-light: #ff9d8f; }
.country { --family: #1f64ad; --family-dark: #0f3560; --family-light: #94c5fa; }

h1, h2, h3 { font-family: var(--font-heading); letter-spacing: normal; }

html, body { background: #15231c; }

@media (min-width: 1600px) and (min-height: 900px) { html { font-size: 118%; } }

.room {
  display: grid;
  grid-template:
    "masthead masthead" auto
    "scores   menu" auto
    "stage    menu" minmax(0, 1fr)
    "controls menu" auto
    / minmax(0, 1fr) 15.5rem;
  gap: 0.5rem 1.25rem;
  height: 100dvh;
  padding: 0.75rem 1.25rem;
  background: radial-gradient(ellipse at 42% 52%, #35523f, #1f3329 62%, #15231c);
  color: var(--paper);
}

.room.in-match {
  grid-template-areas: "masthead masthead" "tally menu" "scores menu" "stage menu" "controls menu";
  grid-template-rows: auto auto auto minmax(0, 1fr) auto;
}

.masthead { grid-area: masthead; display: flex; align-items: center; gap: 0.3rem; }
.masthead h1 { margin: 0 auto 0 0; font-size: 1.7rem; font-style: italic; font-weight: 600; color: var(--brass); }

.masthead button[aria-pressed="true"]:not(:hover) { background: none; color: inherit; }

.stage { grid-area: stage; contain: strict; user-select: none; }
.stage.ready { cursor: grab; }
.stage.ready:active { cursor: grabbing; }
.scene { display: block; width: 100%; height: 100%; }

/* A press on the floor goes through the picture to the stage, which is how presses.stet knows it. */
.scene, .scene .floor-shadow { pointer-events: none; }
.scene > g { pointer-events: auto; }

dialog.card-of-paper { background: var(--paper); color: var(--ink); }
dialog.card-of-paper h2 { font-size: 1.6rem; font-style: italic; }

/* On a small or tall screen, the table fills the window, and the rest is a scroll away. */
@media (orientation: portrait), (max-width: 1000px), (max-height: 500px) {
  .room {
    --strip: 0rem;
    --above: calc(11rem + var(--button-height) + var(--strip));
    --stage-height: calc(max(35rem, 100svh) - var(--above));
    grid-template:
      "masthead" auto
      "scores" auto
      "stage" var(--stage-height)
      "controls" auto
      "menu" auto
      / minmax(0, 1fr);
    gap: 0.3rem;
    height: auto;
    padding: 0.3rem 0.6rem 1rem;
  }

  .room.in-match {
    --strip: 2.6rem;
    grid-template-areas: "masthead" "tally" "scores" "stage" "controls" "menu";
    grid-template-rows: auto auto auto var(--stage-height) auto auto;
  }
}

/* Once there's a way on, the table makes room for its button. It does so behind the treaty. */
@media (orientation: portrait) {
  .room:has(.afters .primary) { --stage-height: max(10rem, 100svh - var(--above) - var(--button-height) - 1.2rem); }
}

@media (orientation: landscape) and (max-height: 500px) {
  .room {
    grid-template:
      "masthead masthead" auto
      "scores   stage" max(14rem, 100svh - 3.4rem)
      "controls controls" auto
      "menu     menu" auto
      / 13rem minmax(0, 1fr);
  }

  .room.in-match {
    grid-template-areas: "masthead masthead" "scores tally" "scores stage" "controls controls" "menu menu";
    grid-template-rows: auto 2.3rem max(11.4rem, 100svh - 6rem) auto auto;
  }
}

@media (max-width: 700px) {
  .masthead { gap: 0; }
  .masthead h1 { font-size: min(1.2rem, 4.9vw); }
  .masthead button { padding-inline: 0.6rem; }
  .masthead button span { position: absolute; width: 1px; overflow: hidden; clip-path: inset(50%); white-space: nowrap; }
}

@media (prefers-reduced-motion: reduce) {
  *, ::backdrop { animation: none !important; }
}
