.toolbar {
  position: absolute;
  bottom: 0.75rem;
  left: 0.75rem;
  display: grid;
  gap: 0.5rem;
  width: min(22.5rem, 100% - 1.5rem);
  padding: 0.6rem 0.7rem;
  border-left: 3px solid var(--glow);
  border-radius: 0.6rem;
  background: var(--glass);
  color: var(--moonlight);
}

p { margin: 0; font-size: 0.85rem; line-height: 1.35 }
b { color: var(--glow) }
.tools { display: flex; flex-wrap: wrap; align-items: center; gap: 0.3rem }
.primary { margin-left: auto }
