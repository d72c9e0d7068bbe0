/* This is the full dial. site/layout.css has its tighter forms. */
.dial {
  --knob-size: 8.5rem;
  --lane-height: 13px;
  --names-width: 4.2rem;
  --steps-margin: 0 0 0 3.6rem;
  display: grid;
  grid-template: "knob scale" 1fr "knob steps" auto / auto minmax(0, 1fr);
  gap: 0.1rem 1rem;
  padding: 0.6rem 1.6rem 0.5rem 1rem;
  border-top: 1px solid #2c382f;
  background: #131c18;
  color: var(--moonlight);
}

.dial > :global(.knob) { grid-area: knob; align-self: center }
.steps { grid-area: steps; display: flex; align-items: center; gap: 0.25rem; margin: var(--steps-margin) }
.scale { grid-area: scale; position: relative; display: grid; align-content: end; margin-left: var(--names-width) }

/* There's a short tick for each of the 140 years, and each decade adds a long one. */
.ruler {
  container-type: inline-size;
  position: relative;
  height: 1.6rem;
  background: linear-gradient(90deg, #55645a 1px, transparent 1px) 0 0 / calc(100% / 140) 4px repeat-x;
}

.decade {
  position: absolute;
  translate: -50%;
  padding-top: 9px;
  color: #a9b3a0;
  font-size: 0.7rem;
  line-height: 1.3;
}

/* The tick stays where there's no room for the year. */
.decade::before {
  content: "";
  position: absolute;
  inset: 0;
  background: linear-gradient(#a9b3a0, #a9b3a0) top / 1px 8px no-repeat;
  visibility: visible;
}

.cursor {
  position: absolute;
  top: 0;
  bottom: 1rem;
  width: 2px;
  margin-left: -1px;
  border-radius: 1px;
  background: var(--moonlight);
  box-shadow: 0 0 8px var(--moonlight);
}

/* The real slider lies unseen over the scale, with half a thumb beyond each end so that they agree. */
input {
  position: absolute;
  inset: 0 -8px;
  width: calc(100% + 16px);
  max-width: none;
  height: 100%;
  margin: 0;
  opacity: 0;
  appearance: none;
  cursor: ew-resize;
}

input::-webkit-slider-thumb { appearance: none; width: 16px; height: 5rem; border: 0 }
input::-moz-range-thumb { width: 16px; height: 5rem; border: 0 }
.scale:has(:focus-visible) { outline: 2px solid var(--ring); outline-offset: 4px; border-radius: 2px }
