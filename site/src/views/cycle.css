.years { display: flex; flex-wrap: wrap; gap: 0.3rem }
.years [aria-current="true"] { border-color: var(--ink); background: var(--ink); color: white }
.segmented [aria-pressed="true"] { background: var(--ink); color: white }
.segmented [aria-pressed="false"] { color: var(--foreground) }
