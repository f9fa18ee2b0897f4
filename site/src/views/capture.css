.desk {
  display: grid;
  grid-template-columns: minmax(0, 1fr) 19rem;
  gap: 1rem;

  aside { display: flex; flex-direction: column; gap: 1rem }
  aside > :global(:last-child) { flex: 1 }
}

.viewfinder {
  position: relative;
  display: flex;
  flex-direction: column;
  gap: 1rem;
  min-height: 27rem;
  padding: 2.25rem 2.5rem;
  border-radius: 18px;
  outline: none;
  background: radial-gradient(120% 90% at 50% 0, #322a27, #171413);
  color: var(--foreground);

  > header { display: flex; flex-wrap: wrap; justify-content: space-between; gap: 0 1rem }
  > header h2, .time-left { font: 500 0.95rem var(--mono) }
  .time-left { color: var(--muted-foreground) }
  progress { width: 100%; height: 4px }
  > footer { display: flex; flex-wrap: wrap; align-items: center; gap: 0.6rem 0.75rem }
  > footer :global(button) { height: 2.9rem; font-size: 1rem }
  > footer :global(button):not(.ghost) { padding-inline: 1.3rem }
}

/* These are the corner marks of a camera's viewfinder. */
.viewfinder::before {
  --corner: linear-gradient(#000 0 0) no-repeat;
  content: "";
  position: absolute;
  inset: 0.9rem;
  border: 2px solid #ffffff50;
  border-radius: 8px;
  mask: var(--corner) 0 0, var(--corner) 100% 0, var(--corner) 0 100%, var(--corner) 100% 100%;
  mask-size: 1.4rem 1.4rem;
  pointer-events: none;
}

.instructions, .wrap {
  display: flex;
  flex: 1;
  flex-direction: column;
  justify-content: center;
  gap: 0.9rem;
}

.instruction {
  padding-inline-start: 1.1rem;
  border-inline-start: 4px solid var(--hue-mark);
  overflow-wrap: anywhere;

  .verb { display: block; font-size: 1.2rem; color: var(--muted-foreground) }
  b { color: var(--foreground); font-weight: 600 }
  strong { font-size: clamp(2.2rem, 5vw, 3.6rem); line-height: 1.1; letter-spacing: -0.025em; color: var(--hue-ink) }
}

.many {
  gap: 0.45rem;

  .verb { display: inline; font-size: 1.1rem }
  strong { font-size: 1.6rem; line-height: 1.25 }
}

.wrap h2 { font-size: clamp(2.2rem, 5vw, 3.6rem); line-height: 1.1; letter-spacing: -0.025em }
.wrap p { font-size: 1.2rem; color: var(--muted-foreground) }

.no-switch { font-size: 2rem; font-weight: 650; letter-spacing: -0.02em }

@media (prefers-reduced-motion: no-preference) {
  .instruction { animation: arrive 220ms ease-out }
}

@keyframes arrive { from { opacity: 0; translate: 0.75rem 0 } }

.file-name {
  display: flex;
  align-items: center;
  gap: 0.75rem;
  padding: 0.5rem 0.5rem 0.5rem 1rem;
  border: 1px solid #ffffff22;
  border-radius: 12px;
  background: #00000055;

  code { flex: 1; padding: 0; background: none; font: 1.02rem var(--mono); overflow-wrap: anywhere; user-select: all }
  button { flex: none; min-width: 7rem }
}

.auto-copy { align-items: center; margin-inline-start: auto; color: var(--muted-foreground); font-weight: 400 }
.afterward { font-size: 0.85rem; color: var(--muted-foreground) }

kbd {
  padding: 0 0.35rem;
  border: 1px solid color-mix(in srgb, currentColor 40%, transparent);
  border-radius: 4px;
  background: none;
  box-shadow: none;
  color: inherit;
  font: 0.7rem/1.5 var(--mono);
}

kbd::before { content: attr(data-letter) }

@media (hover: none) and (max-width: 54rem) {
  kbd { display: none }
}

@media (max-width: 54rem) {
  .desk { grid-template-columns: minmax(0, 1fr) }
  .viewfinder { padding: 1.75rem 1.6rem }
}

@media (max-width: 34rem) {
  .viewfinder > header { flex-direction: column }
  .viewfinder > footer :global(button) { flex: 1 }
  .file-name { flex-direction: column; align-items: stretch; padding: 0.75rem }
  .file-name code { font-size: 0.9rem }
  .auto-copy { flex-basis: 100% }
}

/* She may keep this in a small window beside what she's shooting, with Captured in view. */
@media (max-height: 34rem) {
  .viewfinder { gap: 0.5rem; min-height: 0; padding: 0.85rem 1.1rem }
  .viewfinder::before { inset: 0.4rem }
  .viewfinder > header { flex-direction: row }
  .viewfinder > header :is(h2, .time-left) { font-size: 0.8rem }
  .viewfinder > footer :global(button) { height: 2.4rem }
  .instructions { gap: 0.4rem }
  .instruction .verb { font-size: 1rem }
  .instruction strong, .no-switch { font-size: 1.6rem }
  .file-name { flex-direction: row; align-items: center; padding: 0.35rem 0.35rem 0.35rem 0.75rem }
  .file-name code { font-size: 0.8rem }
}
