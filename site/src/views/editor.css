.pager { --gap: 0.1rem; }

.phrase {
  display: grid;
  grid-template-columns: repeat(4, minmax(0, 1fr));
  gap: 0.45rem;
}

.column {
  display: grid;
  grid-template-columns: minmax(0, 1fr);
  gap: 0.3rem;
  align-content: start;
}

.title {
  display: flex;
  justify-content: space-between;
  padding: 0.2rem 0.5rem;
  border-radius: 4px;
  background: oklch(0.34 0.05 var(--hue));
  color: var(--paper);
  font-size: 0.85rem;
  font-weight: 600;
}

.chosen .title { background: oklch(0.76 0.115 var(--hue)); color: var(--ink); }
.sounding .title { background: #fff; color: var(--ink); }

.chord {
  display: grid;
  grid-template-columns: 2fr 3fr;
  gap: 0.3rem;
}

.chord select {
  width: 100%;
  min-width: 0;
}

/* A phone has room for two bars to a row. */
@media (max-width: 700px) {
  .phrase { grid-template-columns: repeat(2, minmax(0, 1fr)); }
  .chord { grid-template-columns: 1fr; }
}
