.timber-chip {
  min-width: 1.9rem;
  height: 1.8rem;
  padding: 0 0.3rem;
  text-align: center;
  font-weight: 700;
  font-size: 0.85rem;
  color: var(--sumi);
  background: var(--heartwood);
  border: 1.5px solid var(--latewood);
  border-radius: 3px;
  cursor: grab;
  touch-action: none;
  user-select: none;
}

.timber-chip.in-row { min-width: 1.6rem; height: 1.5rem; font-size: 0.78rem; cursor: pointer; touch-action: auto }
.timber-chip[data-standing="fails_checks"] { color: #fff; background: var(--vermilion); border-color: var(--vermilion) }
.timber-chip[data-standing="not_placed"] { color: var(--foreground); background: none; border: 1.5px dashed var(--foreground) }
.timber-chip[aria-pressed="true"] { box-shadow: 0 0 0 2px var(--sheet), 0 0 0 4px var(--primary-text) }

.tray { display: flex; flex-wrap: wrap; align-items: center; gap: 0.3rem; min-height: 1.8rem; font-size: 0.85rem }
