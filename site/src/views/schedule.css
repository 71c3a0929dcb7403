.schedule {
  display: flex;
  gap: 0.75rem;
}

.lane-names {
  flex: none;
  width: 5.2rem;
  display: grid;
  grid-template-rows: var(--block-height) var(--voice-height);
  gap: var(--lane-gap);
  align-content: start;
  align-items: center;
  padding-top: calc(var(--ruler-height) + var(--arc-height));
  color: var(--muted-foreground);
  font-size: 0.68rem;
  letter-spacing: 0.1em;
  text-align: end;
  text-transform: uppercase;
}

.scroller {
  flex: 1;
  min-width: 0;
  overflow-x: auto;
  padding: 0 3px 6px;
}

.lanes {
  position: relative;
  user-select: none;
}

.ruler {
  position: relative;
  height: var(--ruler-height);
  overflow: hidden;
  border-bottom: 1px solid var(--border);
}

.ruler span {
  position: absolute;
  bottom: 0;
  padding: 0 0 0.2rem 0.3rem;
  border-left: 1px solid var(--border);
  color: var(--muted-foreground);
  font-size: 0.72rem;
  font-variant-numeric: tabular-nums;
}

@media (max-width: 700px) {
  .lane-names { display: none; }
}
