.faces { display: grid; grid-template-columns: 10.5rem minmax(0, 1fr); gap: 3px 0.6rem; align-items: center }
.name { display: flex; justify-content: space-between; gap: 0.5rem; margin: 0; font-size: 0.78rem; line-height: 1.2; white-space: nowrap }
.name i { font-weight: 400 }
[data-grain="straight"] { color: light-dark(var(--straight), #8db8f5) }
[data-grain="rift"] { color: light-dark(#17705b, #6fd3b9) }

svg { display: block; width: 100%; background: var(--heartwood); border-radius: 2px }
path { vector-effect: non-scaling-stroke }
.sapwood { fill: var(--sapwood) }
.rings { fill: none; stroke: var(--latewood); stroke-width: 0.9; opacity: 0.8 }
.beyond-bark { fill: var(--bark) }
.offcut { fill: var(--sheet); opacity: 0.72 }

.ruler, .caption { grid-column: -2; font-size: 0.75rem; color: var(--muted-foreground) }
.ruler { display: flex; justify-content: space-between }
.caption { text-align: center }

@media (max-width: 34rem) {
  .faces { grid-template-columns: minmax(0, 1fr) }
}
