.toolbar {
  position: absolute;
  bottom: 0.75rem;
  left: 0.75rem;
  display: grid;
  gap: 0.5rem;
  width: min(24.5rem, 100% - 1.5rem);
  padding: 0.6rem 0.7rem;
  border-radius: 0.6rem;
  background: var(--glass);
  color: var(--moonlight);
}

p { margin: 0; font-size: 0.85rem; line-height: 1.35 }
b { color: var(--glow) }
.tools { display: flex; flex-wrap: wrap; align-items: center; gap: 0.3rem }
.primary { margin-left: auto }

/* There's no room beside the zoom buttons, so it lies over them. A pinch still zooms. */
@media (max-width: 34rem), (max-height: 32rem) {
  .toolbar { z-index: 2; inset: auto 0 0; gap: 0.3rem; width: auto; padding: 0.4rem 0.5rem; border-radius: 0; background: var(--night) }
  p { font-size: 0.78rem }
}
