.settings-now {
  gap: 0.4rem;

  hgroup { margin-bottom: 0.25rem }
  label { display: flex; align-items: center; justify-content: space-between; overflow-wrap: anywhere }
  select { flex: none; width: 9rem }
}

.up-next {
  display: grid;
  gap: 0.4rem;
  margin: 0;
  padding: 0;

  li { display: flex; align-items: baseline; gap: 0.25rem; margin: 0 }
  .tags { display: flex; flex-wrap: wrap; gap: 0.25rem; min-width: 0 }
  .number { flex: none; min-width: 2rem; font: 0.8rem var(--mono); text-align: start }
}
