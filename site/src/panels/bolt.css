.bolt-panel { grid-area: bolt; display: flex; flex-wrap: wrap; border-top: 1px solid var(--border); background: var(--card) }
.bolt-panel > .hint { padding: 1rem }
figure { display: grid; flex: 1 1 19rem; place-items: center; margin: 0; border-top: 1px solid rgb(255 255 255 / 12%) }
figure :global(svg) { max-width: 29rem }

.details { display: grid; flex: 1.2 1 27rem; grid-template-columns: repeat(2, minmax(0, 1fr)); align-content: start; gap: 0.45rem 1.5rem; padding: 0.6rem 1rem 0.75rem }
header { display: flex; grid-column: 1 / -1; align-items: center }
h2 { flex: 1; font-size: 1.05rem }
h2 .figure { margin-inline-start: 0.5rem }
h2 .figure:not(.danger) { color: var(--primary-text) }
.gone-up { font-size: 0.82rem; font-weight: 400; color: var(--foreground) }
.own-fitting { grid-column: 1 / -1 }

dl { display: block; margin: 0; font-size: 0.82rem; line-height: 1.5 }
dl > div { display: flex; justify-content: space-between; gap: 0.5rem }
dt { min-width: 0; overflow: hidden; font-weight: 400; color: var(--foreground); text-overflow: ellipsis; white-space: nowrap }
dd { margin: 0; white-space: nowrap }
dd small { display: inline-block; min-width: 8ch; color: var(--muted-foreground); text-align: end }
.ledger .swatch { margin-inline-end: 0.4rem }
.total { margin-top: 0.15rem; padding-top: 0.15rem; border-top: 1px solid var(--foreground) }
.total > * { font-weight: 700 }

.readings dt span { margin-inline-end: 0.3rem; color: var(--success) }
.readings .fails :is(dt, dd, dt span) { font-weight: 700; color: var(--fault) }

@media (max-width: 480px) {
  .details { grid-template-columns: minmax(0, 1fr) }
}
