.inspector { display: grid; grid-template-columns: 17rem minmax(0, 1fr); gap: 0.75rem 1rem; align-items: start }
.about { display: grid; gap: 0.4rem; min-width: 0 }
.lengthwise { display: grid; gap: 0.5rem; min-width: 0 }
.about p { margin: 0; font-size: 0.85rem }
.moves { --gap: 0.35rem; margin-top: 0.2rem }
h2 { overflow-wrap: anywhere }

.verdict { display: grid; gap: 0.25rem; list-style: none; margin: 0; padding: 0; font-size: 0.9rem }
.verdict li { display: flex; gap: 0.4rem; margin: 0; line-height: 1.35 }
.verdict :global(svg) { flex: none; margin-top: 0.1rem }

@media (max-width: 50rem) {
  .inspector { grid-template-columns: 1fr }
}
