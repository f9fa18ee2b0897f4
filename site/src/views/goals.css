.goals { display: grid; grid-template-columns: repeat(auto-fit, minmax(min(100%, 17rem), 1fr)); gap: 1rem }

.goal {
  position: relative;
  gap: 0.25rem;

  &:hover { border-color: var(--input) }
  &:has(:checked) { border-color: var(--primary); box-shadow: 0 0 0 1.5px var(--primary) }
  label { align-items: center; font-size: 1rem; font-weight: 650; cursor: pointer }
  label input { margin: 0 }

  /* The label covers the card, so that a click anywhere on it chooses it. */
  label::after { content: ""; position: absolute; inset: 0 }
}

.about { color: var(--muted-foreground); line-height: 2rem }
.about input { position: relative; display: inline-block; width: 3.6rem; height: 1.8rem; min-height: 0; vertical-align: baseline; padding-inline: 0.3rem; text-align: center }
.cost { margin-top: auto }
.cost strong { display: block; font-size: 1.9rem; line-height: 1.3; letter-spacing: -0.02em }
