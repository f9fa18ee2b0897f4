.lanes {
  display: grid;
  grid-template-columns: fit-content(11rem) minmax(0, 1fr) auto;
  gap: 4px 0.9rem;
  font-size: 0.85rem;
}

.lane {
  display: grid;
  grid-column: 1 / -1;
  grid-template-columns: subgrid;
  align-items: center;
}

.lane-name { overflow: hidden; text-overflow: ellipsis; white-space: nowrap }
.lane-name b { font-weight: 600 }
.switch-count { color: var(--muted-foreground); font-variant-numeric: tabular-nums; text-align: end }

.track {
  position: relative;
  height: 1.75rem;
  overflow: hidden;
  border-radius: 5px;

  svg { display: block; width: 100%; height: 100% }

  path {
    fill: oklch(calc(0.91 - 0.23 * var(--shade)) calc(0.055 + 0.085 * var(--shade)) var(--hue));
  }

  span {
    position: absolute;
    inset-block: 0;
    overflow: hidden;
    padding-inline: 0.3rem;
    color: #17130f;
    font-size: 0.75rem;
    line-height: 1.75rem;
    text-align: center;
    text-overflow: ellipsis;
    white-space: nowrap;
  }
}

/* This veils the part that's done, and its edge marks where she is. */
.track::after {
  content: "";
  position: absolute;
  inset: 0 auto 0 -2px;
  box-sizing: content-box;
  width: var(--done);
  border-right: 2px solid var(--foreground);
  background: color-mix(in srgb, var(--card) 50%, transparent);
  transition: width 200ms;
}

@media (max-width: 40rem) {
  .lanes { grid-template-columns: minmax(0, 1fr) auto; row-gap: 0.5rem }
  .track { grid-area: 2 / 1 / 3 / -1 }
  .track span { padding-inline: 0.1rem; font-size: 0.65rem }
  .track .slim { display: none }
}
