.coverage { display: flex; flex-wrap: wrap; align-items: start; gap: 1rem 2.5rem }
.coverage > :global(.gaps) { flex: 1 1 20rem }
.explanation { display: grid; flex: 1 1 16rem; gap: 0.6rem; max-width: 26rem; margin: auto; color: var(--muted-foreground); font-size: 1rem }
.explanation strong { color: var(--foreground); font-size: 1.9rem; letter-spacing: -0.02em }

figure { --square: 1.2rem; display: flex; flex-wrap: wrap; align-items: start; gap: 0.75rem 0; max-width: 100%; margin: 0; font-size: 0.8rem }
figcaption { display: grid; gap: 0.35rem; margin: 0 }
figcaption span { display: flex; align-items: center; gap: 0.5rem }

.grid { display: grid; gap: 7px; max-width: 100%; overflow-x: auto }
.band { display: grid; gap: 2px }
.line { display: flex; gap: 7px }
.line > span { flex: none; width: 5rem; text-align: end }
.block { display: flex; gap: 2px }
.name { overflow: hidden; color: var(--hue-ink); line-height: var(--square); text-overflow: ellipsis; white-space: nowrap }
.foot .name { max-height: 5rem; writing-mode: vertical-rl }

i { flex: none; width: var(--square); height: var(--square); border-radius: 4px }
.square-captured { background: var(--success-mark) }
.square-planned { background: color-mix(in srgb, var(--success-mark) 28%, var(--card)) }
.square-uncovered { border: 2px solid var(--destructive) }

.square-impossible {
  border: 1px solid var(--border);
  background: linear-gradient(135deg, transparent 46%, var(--input) 0 54%, transparent 0);
}

@media (max-width: 34rem) {
  figure { --square: 0.9rem; font-size: 0.7rem }
  figcaption { display: flex; flex-wrap: wrap; gap: 0.35rem 0.75rem }
  .line { gap: 5px }
  .line > span { width: 3.4rem }
}
