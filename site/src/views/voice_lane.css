.voice-lane {
  position: relative;
  height: var(--voice-height);
  border-radius: 5px;
  background: var(--well);
  cursor: copy;
  touch-action: pan-y;
}

.voice-lane .hint {
  line-height: var(--voice-height);
  text-align: center;
  pointer-events: none;
}

.talk {
  position: absolute;
  inset-block: 0;
  container-type: inline-size;
  display: flex;
  gap: 0.15rem;
  align-items: center;
  min-width: 0;
  padding: 0;
  overflow: hidden;
  border-radius: 5px;
  background: var(--paper);
  color: var(--ink);
  cursor: grab;
}

.talk[aria-pressed="true"] {
  outline: 2px solid var(--gold);
  outline-offset: 1px;
}

.talk :global(svg) { flex: none; margin-left: 0.55rem; }

.grip {
  position: absolute;
  inset-block: 0;
  width: min(8px, 25%);
  background: linear-gradient(#a8946e 0 0) center / 2px 40% no-repeat;
  cursor: ew-resize;
}

.grip.start { left: 0; }
.grip.end { right: 0; }

.script {
  margin-right: 0.5rem;
  overflow: hidden;
  font: italic 0.8rem var(--font-heading);
  text-overflow: ellipsis;
  white-space: nowrap;
}

@container (max-width: 90px) {
  .script { position: absolute; opacity: 0; pointer-events: none; }
  .talk :global(svg) { margin: auto; }
}
