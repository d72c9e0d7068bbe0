.readout {
  position: absolute;
  top: 0.75rem;
  left: 0.75rem;
  min-width: 11rem;
  padding: 0.5rem 0.8rem;
  border-radius: 0.6rem;
  background: var(--glass);
  color: var(--moonlight);
  pointer-events: none;
}

p { margin: 0 }
.ground { color: #b4bfaa; font-size: 0.8rem }
.heard { font: italic 1rem / 1.45 var(--font-heading) }
b { font-style: normal }
