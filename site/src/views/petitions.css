section { margin-top: 1rem; scroll-margin: 1rem }
h2 { margin: 0; font: italic 1.35rem / 1.1 var(--font-heading) }
ul { display: grid; gap: 0.75rem; margin: 0.5rem 0; padding: 0; list-style: none }
p { margin: 0 }
