.guests { display: grid; gap: 0.4rem; }
.lengths { display: grid; grid-template-columns: repeat(3, minmax(0, 1fr)); gap: 0.4rem; }

label {
  display: flex;
  align-items: center;
  gap: 0.8rem;
  padding: 0.55rem 0.8rem;
  border: 1px solid #d5c39a;
  border-radius: 0.5rem;
  cursor: pointer;
}

.lengths label { flex-direction: column; gap: 0.3rem; padding-inline: 0.2rem; text-align: center; }
.lengths b { font-size: min(1.1rem, 4.2vw); }

label:has(:checked) { border-color: #8a6420; background: #f3e4bd; }
b { display: block; font: 700 1.1rem var(--font-heading); }
small, .caution { font-size: 0.85rem; color: var(--faint-ink); }
