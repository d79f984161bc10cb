.release { display: flex; flex-wrap: wrap; justify-content: center; align-items: start; gap: 1.5rem; padding: 1.5rem 1rem 3rem }
.papers { display: grid; flex: 0 1 52rem; grid-template-columns: minmax(0, 1fr); gap: 1.5rem; min-width: 0 }
aside { display: grid; flex: 1 1 17rem; gap: 0.75rem; max-width: 52rem; padding: 1rem; border: 1px solid var(--border); border-radius: var(--radius); background: var(--card) }
aside h2 { outline: none }
aside p { color: var(--muted-foreground) }
form { display: grid; gap: 0.75rem }
form button { justify-self: stretch }
.revisions { margin: 0; padding: 0.75rem 0 0; border-top: 1px solid var(--border); font-size: 0.85rem; list-style: none; overflow-wrap: anywhere }

@media screen and (min-width: 1100px) {
  .release { flex-wrap: nowrap }
  aside { position: sticky; top: 1.5rem; flex: 0 0 17rem }
}

@media print {
  .release, .papers { display: block; padding: 0 }
  aside { display: none }
}
