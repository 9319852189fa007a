.place-card { width: min(26rem, 100vw - 1rem); max-width: none; }
form { gap: 0.5rem; }
h2, p { margin: 0; }
p { font-size: 0.85rem; color: var(--faint-ink); }
.refusal { font-weight: 700; color: #a3221a; }
footer { display: flex; justify-content: end; gap: 0.5rem; }
