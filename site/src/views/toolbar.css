.toolbar { --gap: 0.3rem; }

.open:has(:focus-visible) { outline: 2px solid var(--gold); }
