.map {
  position: relative;
  min-height: 0;
  overflow: hidden;
  background: radial-gradient(#1b2823 1px, transparent 1.5px) 0 0 / 22px 22px, #0c1513;
}

.surface {
  position: absolute;
  inset: 0;
  overflow: clip;
  cursor: grab;
  touch-action: none;
  user-select: none;
  outline-offset: -3px;
}

.surface:active { cursor: grabbing }
.surface.drawing { cursor: crosshair }

/* The dusk gathers at the edges, which draws the eye to where the listener stands. */
.surface::after {
  content: "";
  position: absolute;
  inset: 0;
  background: radial-gradient(ellipse at center, transparent 45%, rgb(6 12 20 / 0.5));
  pointer-events: none;
}

.surface :global(canvas) {
  position: absolute;
  inset: 0;
  width: 100%;
  height: 100%;
}

.place {
  position: absolute;
  translate: -50% -1.9rem;
  color: #f4ecd4;
  font: italic 1rem var(--font-heading);
  letter-spacing: 0.05em;
  white-space: nowrap;
  text-shadow: 0 0 3px #07100c, 0 0 6px #07100c, 0 1px 10px #07100c;
  pointer-events: none;
}

.place-town { font-size: 0.85rem; font-style: normal; letter-spacing: 0.16em; text-transform: uppercase }
.place-water { color: #d3eef5 }
.place-burn { color: #f0c3a4 }

.pin, .plea {
  position: absolute;
  translate: -50% 0.6rem;
  padding: 0.05rem 0.45rem;
  border-radius: 1rem;
  background: var(--moonlight);
  color: var(--night);
  font: 600 0.8rem var(--font-heading);
  white-space: nowrap;
  pointer-events: none;
}

.plea { background: var(--glass) }

/* A dark edge keeps the line clear over fields as well as woods. */
.square {
  position: absolute;
  border: 2px solid #b8f0b0;
  box-shadow: 0 0 0 1px rgb(6 12 14 / 0.6), inset 0 0 0 1px rgb(6 12 14 / 0.6);
  pointer-events: none;
}

.planned { border: 2px dashed var(--moonlight); background: rgb(244 236 212 / 0.12) }
