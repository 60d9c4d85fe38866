.masthead {
  display: flex;
  flex-wrap: wrap;
  align-items: center;
  gap: 0.25rem 2rem;
  padding: 0.4rem 1.25rem;
  background: var(--sheet);
  border-bottom: 1px solid var(--border);
}

.masthead h1 { margin: 0; font-size: 1.3rem }
.actions { --gap: 0.15rem; margin-inline-start: auto }
.masthead :global([role="tablist"]) { border: 0; box-shadow: none }

.step {
  display: inline-grid;
  place-items: center;
  width: 1.25rem;
  height: 1.25rem;
  font-size: 0.72rem;
  border: 1px solid currentColor;
  border-radius: 50%;
}

@media print {
  .masthead { display: none }
}
