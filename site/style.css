@import "stet/look";

@palette { color: #4f6b3a; gray: warm; buttons: ink }

:root {
  --font-heading: "Iowan Old Style", "Palatino Linotype", Palatino, Georgia, "Liberation Serif", serif;
  --night: #0c1513;
  --moonlight: #f4ecd4;
  --glass: rgb(10 18 16 / 0.84);
  --paper: #f5eedc;
  --rule: #ddd1b2;
  --notebook-width: 23.5rem;
}

body { background: var(--night) }

.page {
  display: grid;
  grid-template: "field tools" auto "field notebook" minmax(0, 1fr) / minmax(0, 1fr) var(--notebook-width);
  height: 100dvh;
}

/* Controls on the notebook's paper take its warmth. */
.notebook, dialog, .toasts {
  --popover: var(--paper);
  --secondary: #e8dec2;
  --muted: #e8dec2;
  --muted-foreground: #5f594c;
  --border: var(--rule);
}

dialog, .toast { background: var(--paper) }

.field {
  grid-area: field;
  display: grid;
  grid-template-rows: minmax(0, 1fr) auto;
  min-width: 0;
  min-height: 0;
}

.eyebrow {
  margin: 0;
  color: var(--muted-foreground);
  font-size: 0.72rem;
  letter-spacing: 0.12em;
  text-transform: uppercase;
}

/* A labeled line of a notebook entry. */
.line { display: grid; grid-template-columns: 4.2rem 1fr; gap: 0.8rem; align-items: baseline }
.detail { display: grid; justify-items: start; gap: 0.4rem }
.detail p { margin: 0; font-size: 0.85rem; line-height: 1.35 }

.toasts { --toasts-inset: 0.75rem calc(var(--notebook-width) + 0.75rem) auto auto }
.small-screen .toasts { --toasts-inset: auto 0.5rem 0.5rem auto }

/* A notice may name every county, so it scrolls, and its button stays in view. */
.toast[data-kind="warning"] { align-items: start; max-height: 6rem; overflow-y: auto }
.toast[data-kind="warning"] button { position: sticky; top: 0 }

@media (max-width: 60rem) {
  :root { --notebook-width: min(19.5rem, 50vw) }
}

/* Toasts keep to the notebook, so that they don't cover the map or the dial. */
@media (orientation: landscape) {
  .small-screen .toasts { max-width: calc(var(--notebook-width) - 1rem) }
}

/* On a tall screen the notebook goes below, and scrolls by itself so that the map stays in view. */
@media (max-width: 60rem) and (orientation: portrait) {
  :root { --notebook-width: 0rem }
  .page { grid-template: "field" 62% "tools" auto "notebook" minmax(0, 1fr) / minmax(0, 1fr) }
  .toasts { --toasts-inset: auto 0.5rem 0.5rem auto }
}
