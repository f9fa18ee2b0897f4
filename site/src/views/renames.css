.renaming {
  width: min(42rem, 100vw - 2rem);
  max-width: none;

  > p { margin-top: 0.75rem }
  code { font-family: var(--mono); overflow-wrap: anywhere }
}
