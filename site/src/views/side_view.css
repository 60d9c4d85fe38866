/* Its columns are those of the faces below it, so that the crosscuts line up. */
.side-view { --spare: #f4ead8; display: grid; grid-template-columns: 10.5rem minmax(0, 1fr); gap: 0.3rem 0.6rem; align-items: center }
.name { display: flex; justify-content: space-between; gap: 0.5rem; margin: 0; font-size: 0.78rem; white-space: nowrap }

.drawing { position: relative; display: grid; align-items: center; min-height: 1.2rem }
svg { display: block; width: 100%; max-height: 8rem; background: var(--spare); outline: 1px solid var(--latewood) }
.timber { fill: var(--heartwood); stroke: var(--sumi); stroke-width: 0.8; vector-effect: non-scaling-stroke }
.timber.selected { fill: #a9c6f0 }
.cracked { fill: var(--crack) }

.numeral {
  position: absolute;
  translate: -50%;
  font-size: 0.75rem;
  font-weight: 700;
  line-height: 1;
  color: var(--sumi);
  -webkit-text-stroke: 3px rgb(255 252 243 / 0.8);
  paint-order: stroke;
}

.about { --gap: 0.3rem; grid-column: -2 }
.lengths { font-size: 0.75rem; color: var(--muted-foreground) }
.patch { display: inline-block; width: 0.7rem; height: 0.7rem; margin-inline: 0.4rem 0.25rem; vertical-align: -0.1rem; background: var(--spare); border: 1px solid var(--latewood) }
.patch.cracked { background: var(--crack) }

@media (max-width: 34rem) {
  .side-view { grid-template-columns: minmax(0, 1fr) }
}
