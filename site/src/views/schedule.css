.schedule {
  display: flex;
  gap: 0.75rem;
}

.lane-names {
  flex: none;
  width: 5.2rem;
  display: grid;
  grid-template-rows: var(--block-height) var(--voice-height);
  gap: var(--lane-gap);
  align-content: start;
  align-items: center;
  padding-top: calc(var(--ruler-height) + var(--arc-height));
  color: var(--muted-foreground);
  font-size: 0.68rem;
  letter-spacing: 0.1em;
  text-align: end;
  text-transform: uppercase;
}

.scroller {
  flex: 1;
  min-width: 0;
  overflow-x: auto;
  scroll-behavior: smooth;
  padding: 0 3px 6px;
}

/* The margin makes room for the ruler's last label, if that runs past the end of the show. */
.lanes {
  position: relative;
  margin-right: max(0px, 2.6rem - var(--after-ticks));
  user-select: none;
}

.ruler {
  position: relative;
  height: var(--ruler-height);
  border-bottom: 1px solid var(--border);
}

.ruler span {
  position: absolute;
  bottom: 0;
  padding: 0 0 0.2rem 0.3rem;
  border-left: 1px solid var(--border);
  color: var(--muted-foreground);
  font-size: 0.72rem;
  font-variant-numeric: tabular-nums;
}

.scrubber {
  position: absolute;
  inset: 0;
  overflow: hidden;
}

/* The ruler is a slider that can't be seen, and the playhead is drawn as its thumb. */
.ruler input {
  position: absolute;
  inset: 0 -8px;
  width: calc(100% + 16px);
  max-width: none;
  height: 100%;
  margin: 0;
  opacity: 0;
  cursor: col-resize;
}

.ruler:has(:focus-visible) { background: #f0b44c22; }

.playhead {
  position: absolute;
  inset-block: 0;
  width: 2px;
  margin-left: -1px;
  background: #fff;
  box-shadow: 0 0 8px 1px var(--gold);
  pointer-events: none;
}

@media (max-width: 700px) {
  .lane-names { display: none; }
}
