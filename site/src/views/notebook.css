.notebook {
  grid-area: notebook;
  position: relative;
  overflow-y: auto;
  padding: 1.1rem 1.25rem;
  background: linear-gradient(90deg, rgb(90 70 30 / 0.16), transparent 0.9rem), var(--paper);
}

header { display: flex; align-items: start; margin-bottom: 0.8rem }
hgroup { flex: 1; margin: 0 }
h1 { margin: 0 0 0.15rem; font: italic 1.75rem / 1.1 var(--font-heading) }

.notebook :global([role="tabpanel"]) { padding: 0; margin: 0 }
.badge { margin-left: 0.4rem; background: #ac3517; color: white }

@media (max-width: 60rem) {
  .notebook { padding: 0.6rem 0.9rem }
  header { align-items: center; margin-bottom: 0.3rem }
  h1 { font-size: 1.25rem }
}

/* At its narrowest, this keeps all three tabs in view when one has a badge. */
@media (max-width: 39rem) and (orientation: landscape) {
  .notebook :global([role="tablist"]) { gap: 0.6rem }
  .badge { margin-left: 0; padding-inline: 0.3rem }
}
