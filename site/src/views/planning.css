.saving {
  display: flex;
  flex-wrap: wrap;
  align-items: center;
  justify-content: space-between;
  gap: 0.5rem 1rem;
  padding-inline-start: 0.25rem;
  font-size: 1rem;
}
