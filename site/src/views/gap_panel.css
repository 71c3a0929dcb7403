.facts {
  display: grid;
  grid-template-columns: auto 1fr;
  gap: 0.3rem 0.9rem;
  align-items: baseline;
  margin: 0;
}

.facts dt { color: var(--muted-foreground); }

.facts dd {
  max-height: 4.6em;
  margin: 0;
  overflow-y: auto;
}

.splices {
  margin: 0;
  padding: 0;
  list-style: none;
}

.splices li {
  display: flex;
  gap: 0.6rem;
  align-items: center;
  margin: 0;
  padding: 0.45rem 0;
  border-top: 1px solid var(--border);
}

.effect {
  flex: 1;
  font-size: 0.87rem;
}

.trouble {
  display: flex;
  gap: 0.6rem;
  padding: 0.7rem 0.8rem;
  border-radius: var(--radius);
  background: #3b1917;
  color: #ffd9d2;
}

.trouble :global(svg) { flex: none; margin-top: 0.2rem; }
