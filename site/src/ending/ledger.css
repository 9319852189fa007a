.ledger { margin-top: 0.7rem; isolation: isolate; }
.ledger :global(:is(div, table, thead, tr, th, td)) { background: none; color: inherit; font-size: 1rem; }
.ledger :global(:is(th, td)) { height: auto; padding: 0.15rem 0.5rem; border-color: #b9a173; font-variant-numeric: lining-nums tabular-nums; }
.ledger :global(:is(thead th, tbody tr:last-child > *)) { font-weight: 700; }
.ledger :global(tbody tr:last-child > *) { border-top: 1px solid var(--ink); border-bottom: 3px double var(--ink); }
