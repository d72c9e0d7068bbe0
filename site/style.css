@import "stet/look";
@import "./layout.css";

@palette { color: #4f6b3a; gray: warm; buttons: ink }

:root {
  --font-heading: "Iowan Old Style", "Palatino Linotype", Palatino, Georgia, "Liberation Serif", serif;
  --night: #0c1513;
  --moonlight: #f4ecd4;
  --glass: rgb(10 18 16 / 0.84);
  --paper: #f5eedc;
  --rule: #ddd1b2;
}

body { background: var(--night) }

/* Controls on the notebook's paper take its warmth. */
.notebook, dialog, .toasts {
  --popover: var(--paper);
  --secondary: #e8dec2;
  --muted: #e8dec2;
  --muted-foreground: #5f594c;
  --border: var(--rule);
}

dialog, .toast { background: var(--paper) }

.field {
  grid-area: field;
  display: grid;
  grid-template-rows: minmax(0, 1fr) auto;
  min-width: 0;
  min-height: 0;
}

.eyebrow {
  margin: 0;
  color: var(--muted-foreground);
  font-size: 0.72rem;
  letter-spacing: 0.12em;
  text-transform: uppercase;
}

/* A labeled line of a notebook entry. */
.line { display: grid; grid-template-columns: 4.2rem 1fr; gap: 0.8rem; align-items: baseline }
.detail { display: grid; justify-items: start; gap: 0.4rem }
.detail p { margin: 0; font-size: 0.85rem; line-height: 1.35 }

/* A link reads as part of its sentence. The one in an entry's small print keeps the look's style. */
.link:not(.detail *) { font: inherit; text-decoration: underline }

/* This says how many letters or petitions have yet to arrive. */
.to-come { color: var(--muted-foreground); font: italic 1rem / 1.35 var(--font-heading) }

/* A notice may name every county, so it scrolls, and its button stays in view. */
.toast[data-kind="warning"] { align-items: start; max-height: 6rem; overflow-y: auto }
.toast[data-kind="warning"] button { position: sticky; top: 0 }
