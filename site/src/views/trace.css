.tools { display: grid; gap: 0.75rem }
.tools p { margin: 0; font-size: 0.9rem }

.pens { display: grid; grid-template-columns: 1fr 1fr; gap: 0.4rem }
.pens button { justify-content: start }
.pens [aria-pressed="true"] { color: var(--primary-foreground); background: var(--primary) }
.nib { width: 0.9rem; height: 0.9rem; border-radius: 50%; background: var(--bark); outline: 1px solid rgb(128 128 128 / 0.6) }
.nib[data-pen="sapwood"] { background: var(--sapwood) }
.nib[data-pen="center"] { background: var(--vermilion) }
.nib[data-pen="crack"] { background: linear-gradient(135deg, var(--heartwood) 40%, var(--crack) 40% 60%, var(--heartwood) 60%) }

.pad { position: relative; overflow: hidden; margin-block: 0.3rem 0.6rem; border-radius: var(--radius); background: var(--sheet); cursor: crosshair }
.ruler path { stroke: #5d4c3d; vector-effect: non-scaling-stroke }
.ruler text { fill: #4a3b2e; stroke: var(--sapwood); stroke-width: 0.2em; paint-order: stroke }
.pin { fill: #fff; stroke: var(--straight); stroke-width: 1.2; vector-effect: non-scaling-stroke }
.crack-number { fill: var(--crack); stroke: var(--sapwood); stroke-width: 0.25em; paint-order: stroke; font-weight: 700; text-anchor: middle }

.cursor { visibility: hidden; pointer-events: none }
.pad :global(svg:focus-visible) .cursor { visibility: visible }
.pad :global(svg:focus-visible) { outline-offset: -2px }
.cursor circle { fill: none; stroke: var(--straight); stroke-width: 2.5; vector-effect: non-scaling-stroke }
.cursor text { fill: var(--straight); stroke: var(--sapwood); stroke-width: 0.25em; paint-order: stroke; font-weight: 600 }
