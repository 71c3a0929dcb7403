.scroller {
  margin-block: auto;
  padding-inline: 5px;
  overflow-x: auto;
}

svg {
  --faint: 0.32;
  display: block;
  width: 100%;
  overflow: visible;
  color: var(--skip);
}

svg.crowded { --faint: 0.08; }
svg.repeats { color: var(--repeat); }

text {
  fill: currentColor;
  font-size: 12px;
  text-anchor: end;
}

.arc { cursor: pointer; }

.reach {
  fill: none;
  stroke: transparent;
  stroke-width: 9;
}

.line {
  fill: none;
  stroke: currentColor;
  transition: stroke-width 0.15s, opacity 0.15s;
}

.tip { fill: currentColor; }

.arc.spare .line { opacity: var(--faint); }
.arc:is(.spare, .forbidden):not(:hover, .chosen, .sounding) .tip { display: none; }
.arc.elsewhere .line { opacity: 0.8; stroke-width: 1.8; }
.arc.here .line { filter: drop-shadow(0 0 4px currentColor); stroke-width: 4; }
.arc.forbidden .line { stroke: var(--alarm); stroke-dasharray: 3 5; stroke-width: 1.8; }
.arc:is(:hover, .chosen, .sounding) { color: #fff; }
.arc:is(:hover, .chosen, .sounding) .line { opacity: 1; stroke-width: 3.5; }

.legend {
  display: flex;
  flex-wrap: wrap;
  gap: 0.2rem 0.9rem;
  margin-block: 0;
  margin-inline-start: auto;
  padding: 0;
  color: var(--muted-foreground);
  font-size: 0.78rem;
  list-style: none;
}

.legend li { margin: 0; }

.legend li::before {
  content: "";
  display: inline-block;
  width: 1.1rem;
  margin-right: 0.35rem;
  border-top: 2px solid var(--skip);
  vertical-align: middle;
}

.legend .cue::before {
  width: 0;
  border: 6px solid transparent;
  border-right: 0;
  border-left: 8px solid #fff;
}

.legend .here::before { border-top-width: 4px; }
.legend .spare::before { border-top-width: 1px; opacity: 0.45; }
.legend .forbidden::before { border-top: 2px dotted var(--alarm); }

.chosen-join { min-height: 2rem; }
