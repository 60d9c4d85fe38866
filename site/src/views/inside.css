.inside { display: grid; grid-template-columns: 2.7fr 1fr; gap: 0.4rem 1rem; align-items: center }
header { grid-column: 1 / -1; display: flex; flex-wrap: wrap; align-items: center; gap: 0.25rem 1rem }
input { flex: 1 1 10rem; width: auto }
output { min-width: 10.5rem; text-align: end; font-variant-numeric: tabular-nums; color: var(--muted-foreground) }

.opened { display: block; width: 100%; overflow: visible }
path { vector-effect: non-scaling-stroke; stroke-linejoin: round }
.facet { fill: currentColor; stroke: currentColor }
.ghost { fill: none; stroke: var(--muted-foreground); stroke-dasharray: 4 4 }

.resawn { fill: none; stroke: var(--sumi); stroke-width: 0.8; stroke-dasharray: 2 2 }

.beam { --tone: #f0cfa4 }
.beam.selected { --tone: #a9c6f0 }
.beam.fails { --tone: #e8826c }
.beam path { fill: var(--tone); stroke: #6b4a2f; stroke-width: 0.7 }
.beam [data-face="upper"] { fill: color-mix(in srgb, var(--tone), white 45%) }
.beam [data-face="side_a"] { fill: color-mix(in srgb, var(--tone), #8a5a30 22%) }
text { fill: var(--sumi); font-weight: 600; text-anchor: middle; dominant-baseline: central }

@media (max-width: 34rem) {
  output { text-align: start }
  .inside { grid-template-columns: minmax(0, 1fr) }
}
