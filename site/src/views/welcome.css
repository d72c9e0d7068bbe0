.welcome { width: min(31rem, 100vw - 1.5rem); padding: 2rem }
.welcome::backdrop { background: rgb(6 12 14 / 0.15); backdrop-filter: none }
h2 { margin: 0.2rem 0 0.8rem; font: italic 2.5rem / 1.05 var(--font-heading) }
.lead { margin: 0; color: var(--foreground); font: 1.1rem / 1.45 var(--font-heading) }
ul { display: grid; gap: 0.7rem; margin: 1.2rem 0 1.5rem; padding: 0; list-style: none }
li { display: grid; grid-template-columns: auto 1fr; gap: 0.8rem; margin: 0 }
li :global(svg) { margin-top: 0.2rem; color: var(--primary-text) }
footer { display: flex; flex-wrap: wrap; justify-content: start; gap: 0.5rem }
