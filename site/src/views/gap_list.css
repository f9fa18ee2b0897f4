.gaps {
  max-height: 24rem;
  margin: 0;
  padding: 0;
  overflow-y: auto;

  li { display: flex; flex-wrap: wrap; align-items: baseline; gap: 0.3rem; margin: 0; padding-block: 0.4rem }
  li + li { border-top: 1px solid var(--border) }
}
