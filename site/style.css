@import "stet/look";

@palette { color: #e4502a; gray: warm }

:root {
  --radius: 10px;
  --mono: ui-monospace, "SF Mono", Menlo, Consolas, "Liberation Mono", monospace;
}

html, body { background: light-dark(var(--muted), var(--sidebar)) }

:where(.app) :where(p, h2, h3, ul, ol, hgroup) { margin: 0 }

/* Whatever belongs to one setting has that setting's --hue. */
[style*="--hue"] {
  --hue-ink: light-dark(oklch(0.43 0.12 var(--hue)), oklch(0.84 0.11 var(--hue)));
  --hue-mark: oklch(0.68 0.15 var(--hue));
  --hue-tint: light-dark(oklch(0.94 0.035 var(--hue)), oklch(0.32 0.06 var(--hue)));
}

.app > main, .top {
  max-width: 76rem;
  margin-inline: auto;
  padding-inline: clamp(0.75rem, 3vw, 2rem);
}

.screen { display: flex; flex-direction: column; gap: 1rem; padding-block: 0 3rem }

.top {
  display: flex;
  flex-wrap: wrap;
  align-items: center;
  gap: 0.5rem 2rem;
  padding-block: 0.9rem;

  h1 { margin: 0; display: flex; align-items: center; gap: 0.5rem; font-size: 1.05rem; letter-spacing: -0.01em }
  h1 svg { width: 1.5rem; height: 1.5rem; color: var(--primary) }
  [role=tablist] { counter-reset: step; margin: 0; border: 0; box-shadow: none }
  [role=tab]::before { counter-increment: step; content: counter(step) / ""; font: 0.75rem var(--mono); opacity: 0.7 }
  .tools { display: flex; gap: 0.25rem; margin-inline-start: auto }
}

@media (max-width: 54rem) {
  .top { column-gap: 0.25rem }
  .top h1 { flex: 1; font-size: 0.9rem; line-height: 1.15 }
  .top [role=tablist] { order: 1; flex-basis: 100%; justify-content: space-between }
}

@media (max-height: 34rem) {
  .top { row-gap: 0; padding-block: 0.25rem }
}

.panel {
  display: flex;
  flex-direction: column;
  gap: 0.75rem;
  min-width: 0;
  padding: 1.1rem 1.25rem;
  border: 1px solid var(--border);
  border-radius: 14px;
  background: var(--card);

  table { --background: var(--card) }
  h2 { font-size: 1rem }
  hgroup p { margin-top: 0.15rem; font-size: 0.85rem; color: var(--muted-foreground) }
}

.panel.empty { align-items: center; justify-content: center; padding-block: 4rem }

.halves { display: grid; grid-template-columns: repeat(auto-fit, minmax(min(100%, 24rem), 1fr)); gap: 1rem }

/* The small part of a tag is its setting's name. */
.tag small { font-size: inherit; font-weight: 400; color: inherit }

.tag {
  padding: 0.1rem 0.55rem;
  border-radius: 1rem;
  background: var(--hue-tint);
  color: var(--hue-ink);
  font-size: 0.85rem;
  font-weight: 550;
  overflow-wrap: anywhere;
}

.dotted::before {
  content: "";
  display: inline-block;
  width: 0.6rem;
  height: 0.6rem;
  margin-inline-end: 0.5rem;
  border-radius: 50%;
  background: var(--hue-mark);
}
