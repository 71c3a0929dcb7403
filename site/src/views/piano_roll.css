svg {
  display: block;
  width: 100%;
  border-radius: 4px;
  background: var(--well);
  cursor: crosshair;
  touch-action: pan-y;
  user-select: none;
}

.lane { fill: #27211c; }
.lane.black { fill: #191512; }
.lane.in-chord { fill: oklch(0.34 0.04 var(--hue)); }

line { stroke: #0005; }
line.beat { stroke: #000; stroke-width: 1.5; }

text { font-size: 8.5px; }

.lane-name { fill: #fff8; text-anchor: end; }

.note rect { fill: oklch(0.8 0.125 var(--hue)); }
.note text { fill: var(--ink); font-weight: 700; }
.pencil rect { fill: #fff4; }
.pencil text { fill: #fff; }
