.notebook {
  position: relative;
  overflow-y: auto;
  padding: 1.1rem 1.25rem;
  background: linear-gradient(90deg, rgb(90 70 30 / 0.16), transparent 0.9rem), var(--paper);
}

header { display: flex; align-items: start; margin-bottom: 0.8rem }
hgroup { flex: 1; margin: 0 }
h1 { margin: 0 0 0.15rem; font: italic 1.75rem / 1.1 var(--font-heading) }
