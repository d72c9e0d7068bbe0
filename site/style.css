@import "stet/look";

@palette { color: #4f6b3a; gray: warm; buttons: ink }

:root {
  --font-heading: "Iowan Old Style", "Palatino Linotype", Palatino, Georgia, "Liberation Serif", serif;
  --night: #0c1513;
  --moonlight: #f4ecd4;
  --glass: rgb(10 18 16 / 0.84);
  --paper: #f5eedc;
}

body { background: var(--night) }

.page {
  display: grid;
  height: 100dvh;
}

.field {
  display: grid;
  grid-template-rows: minmax(0, 1fr) auto;
  min-width: 0;
  min-height: 0;
}

.eyebrow {
  margin: 0;
  color: var(--muted-foreground);
  font-size: 0.72rem;
  letter-spacing: 0.12em;
  text-transform: uppercase;
}
