.script {
  display: grid;
  grid-template-columns: auto minmax(0, 1fr);
  align-items: center;
  gap: 0.5rem 0.75rem;

  p { grid-column: 1 / -1 }
  button { justify-content: start }
  code { justify-self: start; font: 0.8rem var(--mono); overflow-wrap: anywhere; user-select: all }
}

@media (max-width: 34rem) {
  .script { grid-template-columns: minmax(0, 1fr) }
}
