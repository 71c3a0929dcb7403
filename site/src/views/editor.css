.pager { --gap: 0.1rem; }

.phrase {
  display: grid;
  grid-template-columns: repeat(4, minmax(0, 1fr));
  gap: 0.45rem;
}

.column {
  display: grid;
  grid-template-columns: minmax(0, 1fr);
  gap: 0.3rem;
  align-content: start;
}

.title {
  display: flex;
  justify-content: space-between;
  padding: 0.2rem 0.5rem;
  border-radius: 4px;
  background: oklch(0.34 0.05 var(--hue));
  color: var(--paper);
  font-size: 0.85rem;
  font-weight: 600;
}

.chosen .title { background: oklch(0.76 0.115 var(--hue)); color: var(--ink); }
.sounding .title { background: #fff; color: var(--ink); }

.chord {
  display: grid;
  grid-template-columns: 2fr 3fr;
  gap: 0.3rem;
}

.chord select {
  width: 100%;
  min-width: 0;
}

/* A phone shows only the chosen bar, so that its rows are tall enough for a finger. */
@media (max-width: 700px) {
  .column { display: contents; }
  .title { grid-row: 1; padding-block: 0.5rem; }
  .title i { display: none; }
  .column > :global(:not(.title)) { grid-column: 1 / -1; }
  .column:not(.chosen) > :global(:not(.title)) { display: none; }
}
