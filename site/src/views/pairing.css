.pairing { grid-column: 1 / -1; outline: none }
.basis { color: var(--foreground); font-weight: 600 }
.outcome:not(:has(p)) { margin-bottom: -0.75rem }

.name, .names code { padding: 0; background: none; font: 0.8rem var(--mono); white-space: pre-wrap; overflow-wrap: anywhere }
.names { max-height: 12rem; padding: 0; overflow-y: auto; list-style: none }
.names li { margin: 0 }
.contested { display: block }

.leave { display: flex; flex-wrap: wrap; gap: 0 0.75rem }
.link { min-height: 1.5rem; font-size: 0.8rem }
.left-out .link { margin-inline-end: 0.5rem }
h3 { font-size: 0.9rem }
