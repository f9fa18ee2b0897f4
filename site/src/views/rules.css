.rules {
  padding: 0;

  &:empty { display: none }
  li { display: flex; align-items: center; margin: 0; padding-block: 0.5rem; border-top: 1px solid var(--border) }
  button { flex: none }
}

.sentence { flex: 1; overflow-wrap: anywhere }
.sentence small { display: block; color: var(--muted-foreground) }
.add { align-self: start; margin-top: auto }
.rule-dialog { width: min(42rem, 100vw - 2rem); max-width: none }

.choices {
  display: grid;
  grid-template-columns: 7.5rem minmax(0, 1fr);
  align-items: baseline;
  gap: 0.4rem;
  overflow-wrap: anywhere;

  div { display: flex; flex-wrap: wrap; gap: 0.35rem }

  label {
    display: flex;
    align-items: center;
    gap: 0.4rem;
    padding: 0.25rem 0.7rem 0.25rem 0.5rem;
    border: 1px solid var(--border);
    border-radius: 8px;
    cursor: pointer;
  }

  label:has(:checked) { border-color: var(--hue-mark); background: var(--hue-tint); color: var(--hue-ink) }
}

.preview { min-height: 4rem; padding: 0.7rem 0.9rem; border-radius: 10px; background: var(--muted) }

@media (max-width: 34rem) {
  .choices { grid-template-columns: minmax(0, 1fr) }
}
