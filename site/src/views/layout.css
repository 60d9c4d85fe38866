.ends :global(.piece) { cursor: grab }

.carried {
  position: fixed;
  z-index: 10;
  translate: -50% -130%;
  padding: 0.2rem 0.6rem;
  font-weight: 600;
  white-space: nowrap;
  color: var(--sumi);
  background: var(--heartwood);
  border: 1.5px solid var(--latewood);
  border-radius: 3px;
  box-shadow: 0 4px 12px rgb(0 0 0 / 0.25);
  pointer-events: none;
}

.toolbar, .caption { --gap: 0.25rem 0.5rem }
.caption { justify-content: space-between }
.long-labels { --gap: 0 1rem; font-size: 0.85rem }
.long-labels p { margin: 0 }

/* The drawings leave room under them for the selected timber. */
.ends :global(.end-drawing) { max-width: max(22rem, 100dvh - 24.5rem); margin-inline: auto }

@media (max-width: 62rem) {
  .bench { order: -1 }
}
