.renaming {
  width: min(42rem, 100vw - 2rem);
  max-width: none;

  > p, .offer { margin-top: 0.75rem }
  footer p { flex: 1; align-self: center }
  .name { font-size: 0.8rem; white-space: normal }
  code, .name { font-family: var(--mono); overflow-wrap: anywhere }
}

.listed { width: min(56rem, 100vw - 2rem) }
