.ink-sheet { display: grid; grid-template-columns: minmax(0, 1fr); gap: 1.1rem; max-width: 66rem; margin-inline: auto; padding: clamp(0.75rem, 3vw, 2rem) }
header { display: flex; flex-wrap: wrap; justify-content: space-between; align-items: start; gap: 0.5rem }
.ink-sheet h2 { font: 600 1.7rem var(--font-heading) }
h3 { margin: 0 0 0.3rem; font: 600 1.1rem var(--font-heading) }
p { margin: 0 }

.totals { display: flex; flex-wrap: wrap; justify-content: space-between; gap: 0.5rem 1.5rem; margin: 0; padding-block: 0.7rem; border-block: 1px solid var(--border) }
.totals dt { font-size: 0.8rem; font-weight: 400; color: var(--muted-foreground) }
.totals dd { margin: 0; font: 600 1.35rem var(--font-heading) }

.missing ul { list-style: none; margin: 0; padding: 0; font-size: 0.9rem }
.missing li { margin: 0.1rem 0; overflow-wrap: anywhere }
.has-some { padding-inline-start: 0.8rem; border-inline-start: 3px solid var(--vermilion) }

.inked-ends { display: grid; grid-template-columns: repeat(2, minmax(0, 1fr)); gap: 1.5rem }
.inked-ends h3 { text-align: center }
.inked { --heartwood: #f7e4cd; --sapwood: #fffaf0; --latewood: #d3ad8a; margin-bottom: 0.6rem }

/* A data table's columns are all of one width, and these would rather fit their figures. */
.ink-sheet { --background: var(--sheet) }
.ink-sheet :global(table) { table-layout: auto; min-width: 0 !important }
.ink-sheet :global(:is(td, th)) { height: auto; padding: 0.2rem 0.4rem; white-space: normal; font-variant-numeric: tabular-nums }

@media screen and (max-width: 52rem) {
  .inked-ends { grid-template-columns: minmax(0, 1fr) }
}

@media print {
  .ink-sheet { --background: #fff; display: block; max-width: none; padding: 0; border: 0; background: none; font-size: 9.5pt }
  .ink-sheet > * { margin-bottom: 0.7rem }
  .controls { display: none }
  .inked-ends { gap: 0.75rem }
  .inked, .missing li { break-inside: avoid }
  h3 { break-after: avoid }
  .ink-sheet :global(:is(td, th)) { padding: 0.08rem 0.3rem; font-size: 8.5pt }
}
