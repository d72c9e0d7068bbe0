.knob {
  display: grid;
  place-items: center;
  width: var(--knob-size);
  height: var(--knob-size);
  border-radius: 50%;
  cursor: grab;
  touch-action: none;
  user-select: none;
}

.knob:active { cursor: grabbing }
.knob > * { grid-area: 1 / 1 }
svg { width: 100%; height: 100%; filter: drop-shadow(0 3px 6px rgb(0 0 0 / 0.6)) }

.slice { transition: rotate 120ms ease-out }
.bark { fill: #4a3422; stroke: #4a3422; stroke-width: 4; stroke-dasharray: 5 2 3 1.5 }
.wood { fill: #d2ac72 }
.ring { fill: none; stroke: #9b7142; stroke-width: 0.7 }
.notch { stroke: #2a1d12; stroke-width: 1 }
.dimple { fill: #8a6238; stroke: #ecd0a0; stroke-width: 0.8 }
.heart { fill: #1b1710; stroke: #6c4c2b; stroke-width: 1.5 }
.needle { fill: var(--moonlight) }

.year {
  position: relative;
  color: var(--moonlight);
  font: 600 calc(var(--knob-size) * 0.185) / 1 var(--font-heading);
  font-variant-numeric: lining-nums tabular-nums;
}
