@import "stet/look";

@palette { color: #f0b44c; gray: warm }

/* The page is a radio studio at night: dark wood, lit dials and paper scripts. */
:root {
  --font-heading: "Iowan Old Style", "Palatino Linotype", Palatino, Georgia, "Liberation Serif", serif;
  --radius: 8px;
  --font-size: 15px;

  --well: #0f0c0a;
  --paper: #f3e7cf;
  --ink: #1c1510;
  --gold: #f0b44c;
  --skip: #6fdcd0;
  --repeat: #ff9ec4;
  --alarm: #ff6b57;

  --ruler-height: 1.6rem;
  --arc-height: 1.6rem;
  --block-height: 2.9rem;
  --voice-height: 2.6rem;
  --lane-gap: 0.5rem;
}

body {
  min-height: 100dvh;
  background: radial-gradient(70rem 26rem at 50% -6rem, #45290f, transparent) no-repeat #120e0b;
}

.studio {
  max-width: 84rem;
  margin: 0 auto;
  padding: 1rem clamp(0.6rem, 2vw, 1.5rem) 3rem;
  background: none;
}

main {
  display: grid;
  grid-template-columns: minmax(0, 1fr);
  gap: 0.9rem;
}

@media (min-width: 1000px) {
  main { grid-template-columns: minmax(0, 1fr) 24rem; grid-auto-flow: dense; }
  main > .beside { grid-column: 2; }
  main > .whole { grid-column: 1 / -1; }
}

.masthead {
  display: flex;
  flex-wrap: wrap;
  gap: 0.6rem 1.5rem;
  align-items: center;
  justify-content: space-between;
  margin-bottom: 0.9rem;
}

h1 {
  color: var(--paper);
  font-size: clamp(1.45rem, 3vw, 2rem);
  font-style: italic;
  font-weight: 500;
}

h2 {
  color: var(--paper);
  font-family: var(--font-heading);
  font-size: 1.3rem;
  font-weight: 500;
}

.panel {
  display: flex;
  flex-direction: column;
  gap: 0.75rem;
  min-width: 0;
  padding: 0.9rem 1rem;
  border: 1px solid var(--border);
  border-radius: 12px;
  background: var(--card);
}

.panel :is(p, h2) { margin: 0; }

.panel > header {
  display: flex;
  flex-wrap: wrap;
  gap: 0.4rem 0.9rem;
  align-items: center;
  margin: 0;
}

.fields {
  display: grid;
  grid-template-columns: 1fr 1fr;
  gap: 0.75rem;
}

.fields :is(input, select) {
  width: 100%;
  min-width: 0;
}

.hint {
  color: var(--muted-foreground);
  font-size: 0.85rem;
}

.join-name {
  color: var(--skip);
  font-variant-numeric: tabular-nums;
  white-space: nowrap;
}

.join-name.repeat { color: var(--repeat); }

.join-buttons {
  display: inline-flex;
  gap: 0.35rem;
}
