.welcome {
  display: flex;
  flex-wrap: wrap;
  align-items: center;
  justify-content: space-between;
  gap: 0.5rem 1rem;
  padding: 0.5rem 0.5rem 0.5rem 1.25rem;
  border-radius: 14px;
  background: var(--selected);

  button { background: var(--card); box-shadow: 0 0 0 1px var(--border) }
}

@media (max-height: 34rem) {
  .welcome { order: 1 }
}
