.notebook {
  grid-area: notebook;
  position: relative;
  overflow-y: auto;
  padding: 1.1rem 1.25rem;
  background: linear-gradient(90deg, rgb(90 70 30 / 0.16), transparent 0.9rem), var(--paper);
}

header { display: flex; align-items: start; margin-bottom: 0.8rem }
hgroup { flex: 1; margin: 0 }
h1 { margin: 0 0 0.15rem; font: italic 1.75rem / 1.1 var(--font-heading) }

.notebook :global([role="tabpanel"]) { padding: 0; margin: 0 }
.badge { margin-left: 0.4rem; background: #ac3517; color: white }
