.file { font: 0.8rem var(--mono) }
