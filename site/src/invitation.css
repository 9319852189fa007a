.questions { display: grid; grid-template-columns: minmax(0, 1fr); gap: 1.25rem; }
h2 { margin: 0 0 -0.5rem; }
.guests + h2 { margin-top: 0.75rem; }

.guests { display: grid; gap: 0.4rem; }
.lengths { display: grid; grid-template-columns: repeat(3, minmax(0, 1fr)); gap: 0.4rem; }

label {
  display: flex;
  align-items: center;
  gap: 0.8rem;
  padding: 0.55rem 0.8rem;
  border: 1px solid #d5c39a;
  border-radius: 0.5rem;
  cursor: pointer;
}

.lengths label { flex-direction: column; gap: 0.3rem; padding-inline: 0.2rem; text-align: center; }
.lengths b { font-size: min(1.1rem, 3.8vw); }
.lengths small { font-size: min(0.85rem, 3.4vw); }

label:has(:checked) { border-color: #8a6420; background: #f3e4bd; }
b { display: block; font: 700 1.1rem var(--font-heading); }
small, .caution { font-size: 0.85rem; color: var(--faint-ink); }

/* On a small screen the choices scroll, and the warning stays in view with the buttons. */
.invitation { padding-bottom: 0; scroll-padding-bottom: 8rem; }
.decision { position: sticky; bottom: 0; padding-block: 0.7rem; border-top: 1px solid #d5c39a; background: var(--paper); }
.caution { margin: 0 0 0.5rem; }
footer { display: flex; justify-content: end; gap: 0.5rem; }

@media (max-width: 700px), (max-height: 500px) {
  .questions { gap: 0.5rem; }
  h2 { margin-bottom: 0; }
  label { padding-block: 0.35rem; line-height: 1.15; }
}
