.house-rules { width: min(54rem, 100vw - 1rem); max-width: none; font-size: 0.92rem; }
h2 { outline: none; }

.examples { display: grid; grid-template-columns: repeat(auto-fit, minmax(13rem, 1fr)); gap: 1.1rem; }
figure { margin: 0; }
figure svg { display: block; width: 100%; border: 3px solid #7a4a26; border-radius: 0.3rem; }
figure :global(.cap > *) { scale: 1.7; }
figcaption { font-size: inherit; line-height: 1.35; color: inherit; }
h3 { margin: 0.4rem 0 0.1rem; font-size: 1.1rem; }

ul { padding: 0.8rem 0 0 1.1rem; border-top: 1px solid #d5c39a; }
