.folder { display: grid; grid-template-columns: minmax(0, 5fr) minmax(0, 6fr); align-items: start; gap: 1rem }
.findings { display: flex; flex-direction: column; align-self: stretch; gap: 1rem; outline: none }
.findings > .empty { flex: 1; border-style: dashed; background: none }

textarea { height: 22rem; field-sizing: fixed; font: 0.8rem/1.6 var(--mono) }

.verdict h2 { font-size: 1.9rem; line-height: 1.2; letter-spacing: -0.02em }

.offer {
  display: flex;
  align-items: center;
  justify-content: space-between;
  gap: 1rem;
  padding-top: 0.75rem;
  border-top: 1px solid var(--border);

  :global(button) { flex: none }
}

.files { max-height: 16rem; padding: 0; overflow-y: auto; list-style: none }

.file {
  display: flex;
  flex-wrap: wrap;
  align-items: center;
  justify-content: space-between;
  gap: 0.1rem 0.5rem;
  min-height: 34px;
  margin: 0;
  padding-block: 0.3rem;
  border-top: 1px solid var(--border);

  code { padding: 0; background: none; font: 0.8rem var(--mono); overflow-wrap: anywhere }
  small { flex-basis: 100%; color: var(--muted-foreground) }
  small code { color: var(--foreground); user-select: all }
}

@media (max-width: 54rem) {
  .folder { grid-template-columns: minmax(0, 1fr) }
  textarea { height: 9rem }
}
