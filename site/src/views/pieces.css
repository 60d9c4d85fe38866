rect, path { vector-effect: non-scaling-stroke }
rect { fill: rgb(255 252 243 / 0.72); stroke: var(--sumi); stroke-width: 1.1 }
.fails rect { fill: rgb(214 60 38 / 0.45); stroke: var(--vermilion); stroke-dasharray: 5 3; stroke-width: 1.6 }
.partly-fails rect { stroke: var(--vermilion); stroke-dasharray: 5 3; stroke-width: 1.6 }

text {
  fill: var(--sumi);
  stroke: rgb(255 252 243 / 0.8);
  stroke-width: 0.2em;
  paint-order: stroke;
  font-weight: 700;
  text-anchor: middle;
  dominant-baseline: central;
}

.partly-fails .failing { fill: var(--vermilion); font-style: italic }

.face { stroke-width: 2.6; stroke: none }
.face[data-grain="straight"] { stroke: var(--straight) }
.face[data-grain="rift"] { stroke: var(--rift); stroke-dasharray: 5 2.5 }

.selected rect { stroke-width: 3 }
.offcut rect { fill: rgb(255 252 243 / 0.2); stroke-opacity: 0.55 }
.selected:not(.fails, .offcut) rect { fill: rgb(255 255 255 / 0.85) }
