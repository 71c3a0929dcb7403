.bar-strip { display: flex; }

.tile {
  position: relative;
  container-type: inline-size;
  display: grid;
  flex: 1 1 0;
  grid-template-columns: minmax(0, 1fr);
  gap: 0;
  min-width: 0;
  height: auto;
  padding: 0.2rem 0;
  overflow: hidden;
  border-radius: 5px;
  background: oklch(0.76 0.115 var(--hue));
  box-shadow: inset 0 0 0 1px var(--card);
  color: var(--ink);
  font-size: 0.7rem;
  line-height: 1.2;
  text-align: center;
  white-space: nowrap;
}

.tile:hover { filter: brightness(1.1); }

.tile svg {
  width: 100%;
  height: 2rem;
  fill: var(--ink);
}

.tile.alike { box-shadow: inset 0 0 0 1px var(--card), inset 0 4px 0 #fff; }

/* A cue has an arrowhead on the edge where the band comes in. */
.tile:is(.cue, .unused-cue)::before {
  content: "";
  position: absolute;
  top: calc(50% - 7px);
  left: 0;
  border: 7px solid transparent;
  border-right: 0;
  border-left: 9px solid #fff;
  filter: drop-shadow(0 0 1px var(--ink)) drop-shadow(0 0 1px var(--ink));
}

.tile.unused-cue::before { opacity: 0.35; }

.tile[aria-pressed="true"] {
  z-index: 1;
  outline: 2px solid #fff;
  outline-offset: -1px;
}

.tile.ending span { font-style: italic; }

.tile.sounding {
  z-index: 2;
  background: #fff;
  box-shadow: 0 0 16px 2px oklch(0.8 0.15 var(--hue));
}

@container (max-width: 30px) {
  .tile span { font-size: 0.56rem; letter-spacing: -0.03em; }
}
