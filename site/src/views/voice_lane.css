.voice-lane {
  position: relative;
  height: var(--voice-height);
  border-radius: 5px;
  background: var(--well);
}

.talk {
  position: absolute;
  inset-block: 0;
  display: flex;
  gap: 0.15rem;
  align-items: center;
  min-width: 0;
  padding: 0;
  overflow: hidden;
  border-radius: 5px;
  background: var(--paper);
  color: var(--ink);
}

.talk :global(svg) { flex: none; margin-left: 0.4rem; }

.script {
  overflow: hidden;
  font: italic 0.8rem var(--font-heading);
  text-overflow: ellipsis;
  white-space: nowrap;
}
