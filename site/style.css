@import "stet/look";

@palette { color: #2c4a7c; gray: warm }

/* The wood and the ink on it keep their colors in the dark. */
:root {
  --font-heading: "Iowan Old Style", "Palatino Linotype", Palatino, Georgia, serif;
  --radius: 6px;
  --paper: light-dark(#f5f0e6, #171412);
  --sheet: light-dark(#fffdf8, #211d1a);
  --sumi: #211a15;
  --vermilion: #c8371f;
  --bark: #69432b;
  --sapwood: #f8edd2;
  --heartwood: #eabf91;
  --latewood: #a9683a;
  --crack: #43200f;
  --straight: #1f56a8;
  --rift: #1f8a70;
}

html, body { background: var(--paper) }

main { max-width: 105rem; margin-inline: auto; padding: 0.9rem 1.25rem 2rem }

.ends { display: grid; grid-template-columns: 1fr 1fr; gap: 1rem }
.ends figure { margin: 0; min-width: 0 }
.ends figcaption { margin: 0; text-align: center; color: var(--muted-foreground) }
.ends figcaption strong { font: 600 1.05rem var(--font-heading); color: var(--foreground) }

/* A screen has its controls in a column, and its drawings beside them. */
.workbench { display: grid; grid-template-columns: 19rem minmax(0, 1fr); gap: 1.25rem; align-items: start }
.bench { display: grid; grid-template-columns: minmax(0, 1fr); gap: 0.6rem }

.panel {
  padding: 0.8rem 1rem 1rem;
  background: var(--sheet);
  border: 1px solid var(--border);
  border-radius: var(--radius);
}

.panel h2 { margin: 0; font-size: 1.1rem }

@media (max-width: 62rem) {
  .workbench { grid-template-columns: minmax(0, 1fr) }
}

@media (max-width: 36rem) {
  .ends { grid-template-columns: minmax(0, 1fr) }
}

main [role="tabpanel"] { padding: 0; margin: 0 }
main > .alert { margin-block: 0 0.75rem }

@media print {
  html, body { background: none }
  main { padding: 0 }
}
