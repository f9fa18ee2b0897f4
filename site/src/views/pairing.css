.pairing { --background: var(--card); grid-column: 1 / -1; outline: none }
.basis { color: var(--foreground); font-weight: 600 }
.outcome:not(:has(p)) { margin-bottom: -0.75rem }

.name, .names code { padding: 0; background: none; font: 0.8rem var(--mono); white-space: pre-wrap; overflow-wrap: anywhere }
.names { max-height: 12rem; padding: 0; overflow-y: auto; list-style: none }
.names li { margin: 0 }
.contested { display: block }

.leave { display: flex; flex-wrap: wrap; gap: 0 0.75rem }
.link { min-height: 1.5rem; font-size: 0.8rem; font-weight: 400 }
.leave .link:not(:hover) { color: var(--muted-foreground) }
.left-out .link { margin-inline-end: 0.5rem }
h3 { font-size: 0.9rem }

.pictured { display: flex; align-items: center; gap: 0.75rem }
.thumbnail { display: flex; flex: none; width: 5.5rem; height: 4rem; padding: 0; border-radius: 6px; background: var(--muted); cursor: zoom-in }
.thumbnail img { display: block; max-width: 100%; max-height: 100%; margin: auto }

.enlarged { width: min(70rem, 100vw - 2rem); max-width: none }
.frame { height: 65vh; margin-top: 0.75rem }
