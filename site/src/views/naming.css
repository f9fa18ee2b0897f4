.fields { display: grid; grid-template-columns: minmax(0, 1fr) 7rem; gap: 0.75rem }
.fields label { grid-column: auto }
.parts { display: flex; flex-wrap: wrap; gap: 0.35rem }

.usual {
  display: grid;
  grid-template-columns: repeat(auto-fill, minmax(9rem, 1fr));
  gap: 0.5rem 0.75rem;

  label { grid-column: auto; min-width: 0; overflow-wrap: anywhere }
  select { width: 100% }
  .muted { font-weight: 400 }
}

.full-names code { overflow-wrap: anywhere }

.sample {
  margin-top: auto;
  padding: 0.6rem 0.8rem;
  border-radius: 10px;
  background: var(--muted);
  font: 0.85rem var(--mono);
  overflow-wrap: anywhere;
}

.parts :global(li) { gap: 0; padding: 0.1rem 0.65rem 0.1rem 0.1rem }
