.music-lane {
  position: relative;
  height: calc(var(--arc-height) + var(--block-height));
  margin-bottom: var(--lane-gap);
}

.gap {
  position: absolute;
  bottom: 0;
  height: var(--block-height);
  min-width: 0;
  padding: 0;
  border-radius: 5px;
  background: var(--well);
}

.gap[aria-pressed="true"] {
  outline: 2px solid var(--paper);
  outline-offset: 1px;
}

.gap:focus-visible { outline: 3px solid var(--gold); }

.block {
  position: absolute;
  inset-block: 0;
  display: grid;
  place-items: center;
  container-type: inline-size;
  border-right: 1px solid var(--card);
  border-radius: 3px;
  background: oklch(0.76 0.115 var(--hue));
  color: var(--ink);
  font-size: 0.68rem;
  font-weight: 600;
}

/* Where the bars are too narrow for their numbers, the colors have to tell them apart. */
@container (max-width: 15px) {
  .block span { font-size: 0.6rem; letter-spacing: -0.04em; }
}

@container (max-width: 11px) {
  .block span { opacity: 0; }
}

.splice {
  position: absolute;
  bottom: 100%;
  height: 16px;
  border: 2px solid var(--skip);
  border-bottom: 0;
  border-radius: 50% 50% 0 0 / 100% 100% 0 0;
}

.splice.repeat { border-color: var(--repeat); }

.choice {
  position: absolute;
  bottom: 0;
  left: 0;
  max-width: 100%;
  padding-inline: 0.25rem;
  overflow: hidden;
  border-radius: 0 4px;
  background: var(--ink);
  color: var(--gold);
  font-size: 0.66rem;
  font-weight: 600;
  line-height: 1.3;
  white-space: nowrap;
}

.gap.flagged {
  background: repeating-linear-gradient(135deg, #57211d 0 6px, #3b1917 6px 12px);
  box-shadow: inset 0 0 0 1px var(--alarm);
}

.flag {
  position: absolute;
  inset: 0;
  display: flex;
  flex-wrap: wrap;
  gap: 0 0.3rem;
  align-items: center;
  justify-content: center;
  overflow: hidden;
  color: #ffd9d2;
  font-size: 0.78rem;
  white-space: nowrap;
}

/* In a narrow gap the words wrap out of sight, and leave just the flag. */
.flag > :global(*) { height: var(--block-height); line-height: var(--block-height); }
