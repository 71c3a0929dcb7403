.melody input {
  width: 100%;
  font-family: ui-monospace, Menlo, Consolas, "Liberation Mono", monospace;
}

.tools { --gap: 0.35rem; }
