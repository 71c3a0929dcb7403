.melody {
  flex: 1 1 20rem;
  grid-template-columns: auto minmax(0, 1fr);
  gap: 0.2rem 0.7rem;
  align-items: center;
}

.melody input {
  width: 100%;
  font-family: ui-monospace, Menlo, Consolas, "Liberation Mono", monospace;
}

.melody small { grid-column: 1 / -1; }
.melody + button { align-self: start; }
.tools { --gap: 0.35rem; }
