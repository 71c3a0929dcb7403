.transport {
  display: flex;
  flex-wrap: wrap;
  gap: 0.5rem 0.8rem;
  align-items: center;
}

.play {
  width: 3rem;
  height: 3rem;
  padding: 0;
  border-radius: 50%;
  box-shadow: 0 0 22px #f0b44c55;
}

.play :global(svg) {
  width: 1.3rem;
  height: 1.3rem;
  fill: currentColor;
}

.clock {
  color: var(--muted-foreground);
  font-variant-numeric: tabular-nums;
  white-space: nowrap;
}

.clock b {
  color: var(--gold);
  font-size: 1.5rem;
  font-weight: 500;
}

.lamp {
  padding: 0.25rem 0.6rem;
  border: 1px solid #57302a;
  border-radius: 5px;
  background: #2a1512;
  color: #a8675d;
  font-size: 0.72rem;
  font-weight: 700;
  letter-spacing: 0.14em;
  text-transform: uppercase;
  transition: all 0.15s;
}

.lamp.lit {
  border-color: #ff9d8f;
  background: #d92d17;
  box-shadow: 0 0 20px #ff3b20aa;
  color: #fff;
}

.caption {
  flex: 1 1 12rem;
  min-width: 0;
  overflow: hidden;
  color: var(--muted-foreground);
  font: italic 1.08rem var(--font-heading);
  text-overflow: ellipsis;
  white-space: nowrap;
}

.caption.spoken { color: var(--paper); }

@media (max-width: 700px) {
  .caption {
    flex-basis: 100%;
    order: 1;
    height: 2.5em;
    white-space: normal;
  }
}
