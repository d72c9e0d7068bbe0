.help { width: min(34rem, 100vw - 1.5rem) }
header { display: flex; align-items: center; justify-content: space-between }
h2 { margin: 0; font: italic 1.6rem var(--font-heading) }
h3 { margin: 1rem 0 0 }
p { margin: 0.6rem 0; color: var(--foreground) }
