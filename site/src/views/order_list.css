.order {
  display: grid;
  gap: 0.6rem;
  padding: 0.8rem 1rem 1rem;
  background: var(--sheet);
  border: 1px solid var(--border);
  border-radius: var(--radius);
}

.progress { display: flex; justify-content: space-between; margin: 0 }
.progress div:last-child { text-align: end }
.progress dt { font-size: 0.8rem; font-weight: 400; color: var(--muted-foreground) }
.progress dd { margin: 0; font: 600 1.6rem/1.2 var(--font-heading) }

.batches { list-style: none; margin: 0; padding: 0 }
.batches li { margin: 0; padding: 0.55rem 0 0.65rem; border-top: 1px solid var(--border) }
.what { display: flex; align-items: baseline; justify-content: space-between; gap: 0.5rem }
.what strong { min-width: 0; overflow-wrap: anywhere }
.size { font-size: 0.85rem; white-space: nowrap; font-variant-numeric: tabular-nums }
small { display: block; font-size: 0.75rem; line-height: 1.3; color: var(--muted-foreground) }

.chips { display: flex; flex-wrap: wrap; gap: 0.3rem; margin-top: 0.35rem }

.revise { margin-inline-start: auto }

.settings { display: grid; grid-template-columns: 1fr 1fr; gap: 0.6rem }
.settings label { font-size: 0.8rem }
.alignment { grid-column: 1 / -1; display: grid; gap: 0.35rem; font-size: 0.8rem; font-weight: 500 }
.alignment button { flex: auto; padding-inline: 0.3rem }
.unused { align-self: end; padding-bottom: 0.2rem }
