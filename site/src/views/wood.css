.end-drawing { display: block; width: 100%; user-select: none; -webkit-user-select: none }
.end-drawing[tabindex] { touch-action: none }
.end-drawing:focus:not(:focus-visible) { outline: none }
path, circle { vector-effect: non-scaling-stroke; stroke-linejoin: round; pointer-events: none }

.bark { fill: none; stroke: var(--bark); stroke-width: 9 }
.sapwood { fill: var(--sapwood) }
.heartwood { fill: var(--heartwood) }
.rings { fill: none; stroke: var(--latewood); stroke-width: 0.8; opacity: 0.55 }
.crack { fill: none; stroke: var(--crack); stroke-width: 3; stroke-linecap: round }
.center { fill: var(--vermilion); stroke: #fff; stroke-width: 1.2 }
.ink-cross { stroke: #77685a; stroke-width: 0.8; stroke-dasharray: 10 3 2 3 }
.sides { fill: var(--muted-foreground); text-anchor: middle; font-weight: 600; pointer-events: none }

/* Over a photo, only the traced lines are drawn, in colors that no wood has. */
.over-photo { position: relative }
.over-photo .sapwood, .over-photo .rings { display: none }
.over-photo .bark { stroke: #00c2ff; stroke-width: 2 }
.over-photo .heartwood { fill: none; stroke: #ff3dd1; stroke-width: 2 }
.over-photo .crack { stroke: #ffe600 }
.over-photo .ink-cross { stroke: #00c2ff; stroke-width: 1.2 }
