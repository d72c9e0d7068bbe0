.toolbar {
  position: absolute;
  bottom: 0.75rem;
  left: 0.75rem;
  display: grid;
  gap: 0.5rem;
  width: min(24.5rem, 100% - 1.5rem);
  padding: 0.6rem 0.7rem;
  border-radius: 0.6rem;
  background: var(--glass);
  color: var(--moonlight);
}

p { margin: 0; font-size: 0.85rem; line-height: 1.35 }
b { color: var(--glow) }
.tools { display: flex; flex-wrap: wrap; align-items: center; gap: 0.3rem }
.finish { display: flex; gap: inherit; margin-left: auto }

/* The buttons come first, so that they stay put when the advice changes. */
.docked {
  position: static;
  grid-area: tools;
  gap: 0.3rem;
  width: auto;
  padding: 0.4rem 0.5rem;
  border-radius: 0;
  background: var(--night);
}

.docked .tools { order: -1; gap: 0.2rem 0.1rem }
.docked button:not(.icon) { padding-inline: 0.35rem }
.docked p { font-size: 0.78rem }
