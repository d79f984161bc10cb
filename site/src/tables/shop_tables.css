.shop { display: grid; grid-template-columns: minmax(0, 1fr); gap: 1.5rem; max-width: 62rem; margin-inline: auto; padding: 1.5rem 1rem 3rem }
header { display: flex; flex-wrap: wrap; align-items: start; gap: 0.75rem 0.5rem }
hgroup { flex: 1 1 24rem; padding-inline-end: 1.5rem }
section { display: grid; gap: 0.5rem }

.meaning { display: grid; line-height: 1.3 }
.meaning small { color: var(--muted-foreground) }
.shop :global(td) { padding-block: 0.3rem }
.shop :global(td input) { width: 4.6rem; text-align: end }

.stock { display: flex; flex-direction: row; align-items: center; gap: 1rem }
.stock input { flex: 1; min-width: 0 }
.allowances { display: grid; grid-template-columns: 8rem minmax(0, 1fr); align-items: end; gap: 0.6rem 1rem }
.allowances .hint { padding-bottom: 0.4rem; font-size: 0.85rem }
