.slider {
  display: grid;
  margin-top: 0.5rem;
  grid-template-columns: auto 1fr;
  gap: 0.2rem 0.6rem;
}

.slider :is(input, small) { grid-column: 1 / -1; }

.reading {
  color: var(--gold);
  font-size: 0.87rem;
  font-variant-numeric: tabular-nums;
  font-weight: 400;
  text-align: end;
}
