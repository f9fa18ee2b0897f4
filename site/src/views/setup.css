.setting {
  display: grid;
  grid-template-columns: 12rem minmax(0, 1fr) 6.5rem 2.25rem;
  align-items: start;
  gap: 0.5rem 0.75rem;

  input { min-width: 0 }
  .name { display: flex; align-items: center }
  .name::before { flex: none }
  .name input { width: 100%; font-weight: 600 }
  :global(.chip) { background: var(--hue-tint); color: var(--hue-ink); font-weight: 550 }
}

.headings { margin-bottom: -0.4rem; font-size: 0.8rem; color: var(--muted-foreground) }
.headings :first-child { padding-inline-start: 1.1rem }

.last {
  align-items: center;
  padding-top: 0.75rem;
  border-top: 1px solid var(--border);

  button { justify-self: start }
  label { justify-self: end; font-weight: 400 }
}

.summary {
  position: sticky;
  bottom: 0.75rem;
  display: flex;
  align-items: center;
  justify-content: space-between;
  gap: 1rem;
  min-height: 3.5rem;
  padding: 0.6rem 0.75rem 0.6rem 1.25rem;
  border: 1px solid var(--border);
  border-radius: 14px;
  background: var(--popover);
  box-shadow: 0 6px 24px #0000001f;

  button { flex: none }
}

@media (max-width: 44rem) {
  .headings { display: none }
  .setting { grid-template-columns: minmax(0, 1fr) 5rem 2.25rem; padding-bottom: 0.5rem }
  .options { grid-area: 2 / 1 / 3 / -1 }
  .last button { grid-column: 1 / -1 }
  .last label { justify-self: start }
}
