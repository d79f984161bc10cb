.checks { grid-area: checks; display: grid; gap: 0.7rem; align-content: start; padding: 0.9rem 1rem; border-inline-start: 1px solid var(--border) }
h2 { display: flex; align-items: center; gap: 0.45rem; font-size: 1.05rem }
ul { display: grid; gap: 0.55rem; margin: 0; padding: 0; list-style: none; outline: none }

.issue { display: grid; gap: 0.3rem; padding: 0.6rem 0.75rem; border: 1px solid var(--border); border-radius: var(--radius); background: var(--card) }
.issue.current { border-color: var(--fault); background: color-mix(in srgb, var(--fault) 5%, var(--card)) }
.issue header { display: flex; justify-content: space-between; align-items: baseline; gap: 0.75rem }
.issue h3 { font-size: 0.95rem; white-space: nowrap }
.issue p { margin: 0; font-size: 0.9rem; color: var(--muted-foreground); overflow-wrap: anywhere }
.marks { font-family: var(--figures); font-size: 0.85rem; text-align: end; white-space: normal }
.remedy { justify-self: start }

.bolts { gap: 0 }
.bolts li { display: flex; justify-content: space-between; padding-block: 0.3rem; border-bottom: 1px solid var(--border) }
