@import "stet/look";

@palette { color: #4f6b3a; gray: warm; buttons: ink }

:root {
  --font-heading: "Iowan Old Style", "Palatino Linotype", Palatino, Georgia, "Liberation Serif", serif;
  --night: #0c1513;
  --moonlight: #f4ecd4;
  --paper: #f5eedc;
}

body { background: var(--night) }

.page {
  display: grid;
  height: 100dvh;
}

.field {
  display: grid;
  grid-template-rows: minmax(0, 1fr) auto;
  min-width: 0;
  min-height: 0;
}
